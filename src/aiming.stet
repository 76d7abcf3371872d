// Chooses where to descend once the whole tree has met its goal, and the branches have to as well.
//
// A descent that's aimed at a branch starts there. It's a fair sample of that branch and of those
// inside it, and isn't used as a sample of anything outside. So the whole tree's figure stays as
// its own descents left it.
import ./branches { Contender }
import ./budget
import ./goal { descents_per_new_one, most_descents }
import ./planning { Aim }
import ./scope { Scope }
import ./survey { Survey }

// Whether it has been read to its end, or is settled with its ranges within this fraction.
pub fn is_good(scope: Scope, within: F64) -> Bool {
  scope.is_finished or (scope.is_settled() and scope.is_within(within))
}

// Where many branches look alike, one after another makes the list, and drops out as its figure
// gets better. So for each this many that have been tried, one more runner-up is tried early.
const tried_per_runner_up = 8

// Choosing takes time for each open branch, so with many of them a round has more descents.
const open_branches_per_descent = 16

// Returns none if every listed branch is good, and all that could have been listed has been
// reached. It works from the top down, so no aim is inside another, and no two can come to the same
// part.
pub fn choose(survey: Survey, within: F64) -> List<Aim> {
  branches = survey.branches
  wanted = max(most_descents, branches.open_count() / open_branches_per_descent)
  var left = min(wanted, budget.descents_that_fit(survey))
  var aims = List<Aim>(), waiting: List<u32?> = [none]
  while left > 0 and waiting.pop() is some(folder) {
    // The list may change as these are reached, so they come first.
    unread = survey.cache.unread_in(folder, left)
    if not unread.is_empty() {
      aims.append(unread.map(spot => Aim.unread(spot)))
      left -= unread.size
      continue
    }

    var good = 0
    runners_up = branches.tried_in(folder) / tried_per_runner_up
    for rank, branch in branches.ranked_in(folder, runners_up) {
      if good == branches.wanted or left == 0 { break }

      if branch is some(Contender { node, scope }) and not is_good(scope, within) {
        share = max(scope.descents() / descents_per_new_one, 1)
        descents = min(share, min(branches.room(node), left))
        aims.push(:branch(node, descents))
        left -= descents
      } else {
        good += 1
        node = branch?.node else continue
        if rank < branches.wanted and branches.level(node) < survey.cache.levels {
          waiting.push(node)
        }
      }
    }
  }

  aims
}
