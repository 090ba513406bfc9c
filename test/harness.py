# What the scripts share: running the built program, $PROGRAM, on a suite, and reading its output.
import collections
import json
import os
import re
import resource
import subprocess


# One run of the program. The scripts run side by side, so `seconds` is its processor time.
class Run:
    def __init__(self, suite, options, exit_code=0, timeout=60):
        with open("suite.json", "w") as file:
            json.dump(suite, file)

        before = processor_time()
        command = [os.environ["PROGRAM"], "suite.json", *options.split()]
        process = subprocess.run(command, capture_output=True, text=True, timeout=timeout)
        self.seconds = processor_time() - before
        assert process.returncode == exit_code, process.stderr

        self.output = process.stdout
        headings = r"^(?:REPORT|TIMELINES|ESTIMATES|SUMMARY).*\n"
        _, self.report, self.timelines, _, summary = re.split(headings, self.output, flags=re.M)
        self.summary = dict(re.split("  +", line) for line in summary.splitlines())

    # Returns one of SUMMARY's times, in seconds.
    def time(self, label):
        return float(self.summary[label].removesuffix("s"))

    # Returns the verdict and the name on each line of REPORT.
    def verdicts(self):
        return [tuple(line.split()[:2]) for line in self.report.strip().splitlines()]

    # Returns a list for each runner, with the outcome and the name of each test that it reported.
    def reported_tests(self):
        return [
            re.findall(r"s  (passed|failed) (\S+) in [\d.]+s$", timeline, flags=re.M)
            for timeline in self.timelines.split(" was dealt ")[1:]
        ]


def processor_time():
    usage = resource.getrusage(resource.RUSAGE_CHILDREN)
    return usage.ru_utime + usage.ru_stime


# Runs a suite in which all tests pass, and checks that it takes at most `limit` seconds.
def timed_run(suite, options, limit):
    run = Run(suite, options, timeout=3 * limit)
    assert run.summary["tests"].startswith(f"{len(suite['tests'])} passed, 0 failed")
    assert run.seconds <= limit, f"{options} took {run.seconds:.1f}s"
    return run


# Checks that REPORT has each test once and in order, with the verdict that the timelines bear out.
# Returns the outcomes that were reported for each name.
def check_report(run, tests):
    outcomes = collections.defaultdict(list)
    for reported in run.reported_tests():
        for outcome, name in reported:
            outcomes[name].append(outcome)

    verdicts = run.verdicts()
    assert [name for _, name in verdicts] == [test["name"] for test in tests]
    for verdict, name in verdicts:
        assert outcomes[name] and verdict == ("FAIL" if "failed" in outcomes[name] else "pass"), name
    return outcomes


def saved_tests(path):
    with open(path) as file:
        return json.load(file)["tests"]
