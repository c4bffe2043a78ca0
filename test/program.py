# What the Python scripts here share. They run the built program, $PROGRAM, in an empty folder.
import os
import subprocess


def as_file(lines):
    return "".join(line + "\n" for line in lines)


def run(*arguments, input=()):
    """Gives the program these lines as its standard input, and returns the lines that it prints."""
    done = subprocess.run(
        [os.environ["PROGRAM"], *arguments],
        input=as_file(input),
        stdout=subprocess.PIPE,
        text=True,
        check=True,
    )
    return done.stdout.splitlines()


def save(path, lines):
    with open(path, "w") as file:
        file.write(as_file(lines))
    return path
