# A helper for the scripts that time the built program, $PROGRAM. They run side by side, so it's the
# program's processor time that counts.
import json
import os
import re
import resource
import subprocess


# Runs a suite in which all tests pass. Returns the output, and the seconds that it took.
def timed_run(suite, options, limit):
    with open("suite.json", "w") as file:
        json.dump(suite, file)

    before = processor_time()
    command = [os.environ["PROGRAM"], "suite.json", *options.split()]
    run = subprocess.run(command, capture_output=True, text=True, timeout=3 * limit)
    seconds = processor_time() - before
    assert run.returncode == 0, run.stderr
    assert summary_row(run.stdout, "tests").startswith(f"{len(suite['tests'])} passed, 0 failed")
    assert seconds <= limit, f"{options} took {seconds:.1f}s"
    return run.stdout, seconds


def processor_time():
    usage = resource.getrusage(resource.RUSAGE_CHILDREN)
    return usage.ru_utime + usage.ru_stime


def summary_row(output, label):
    return re.search(f"^{label}  +(.*)", output.rpartition("\nSUMMARY\n")[2], flags=re.M)[1]
