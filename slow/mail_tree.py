# Makes a mail tree of about 800,000 files, which takes 5 GiB: python3 slow/mail_tree.py FOLDER
#
# It has 300 users, whose mail folders are dealt in turn among six subfolders.
import math
import os
import random
import sys

USERS = 300
rng = random.Random(1)


def make_mail_folder(path):
    os.makedirs(path)
    for index in range(rng.randint(10, 70)):
        with open(f"{path}/{index}", "wb") as file:
            file.write(b"x" * (5000 if index % 3 == 2 else 100))


def make_mail_tree(top):
    for user in range(USERS):
        for index in range(1 + int(60 * math.exp(rng.gauss(0, 0.5)))):
            make_mail_folder(f"{top}/user{user:03}/part{index % 6}/box{index}")


if __name__ == "__main__":
    make_mail_tree(sys.argv[1])
