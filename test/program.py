"""Runs the built program, $PROGRAM, and reads its reports, for the scripts here and in slow/."""
import os
import re
import subprocess


def run(*arguments, seconds=None, **how):
    """Runs any command line, and checks nothing but the time. `how` may give its standard input."""
    command = [os.environ["PROGRAM"], *arguments]
    return subprocess.run(command, capture_output=True, text=True, timeout=seconds, **how)


def report_on(text, *options, seconds=None):
    """Returns a story's report. Its exit code has to be 1 if it lists a fault, and otherwise 0."""
    done = run("-", *options, input=text, seconds=seconds)
    assert done.stderr == "", done
    assert done.returncode == int("BROKEN" in done.stdout or "DEAD" in done.stdout), done
    return done.stdout


def start_on(text, *options):
    """Returns the running process, whose report can be read as it's written."""
    command = [os.environ["PROGRAM"], "-", *options]
    child = subprocess.Popen(command, stdin=subprocess.PIPE, stdout=subprocess.PIPE, text=True)
    child.stdin.write(text)
    child.stdin.close()
    return child


def sequences_in(report):
    """Returns the scenes on the lines of each broken claim, by its title."""
    return {
        title: re.findall(r"\d+\. (\w+)", lines)
        for title, lines in re.findall(r"BROKEN +(.*) \(line \d+\)\n((?: .*\n)*)", report)
    }


def run_tests(names):
    """Runs each function of a script whose name begins with test_. Pass it `globals()`."""
    for name, test in list(names.items()):
        if name.startswith("test_"):
            test()
