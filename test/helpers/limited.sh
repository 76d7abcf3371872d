# Runs a command that's bound by folders' modes: sh limited.sh COMMAND...
# Root reads anything by these two capabilities. Without them, a folder's mode binds its owner too.
if [ "$(id -u)" = 0 ]; then
  exec setpriv --inh-caps=-all --bounding-set=-dac_override,-dac_read_search "$@"
fi
exec "$@"
