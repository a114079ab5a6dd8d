#!/usr/bin/env python3
# Runs the built program on a record of 1,000 projects and a long pipeline, some 31,000 entries.
import json
import os
import subprocess
import time

DAY = "2027-01-04"
PROJECTS, AREAS, REVISIONS = 1000, 5, 8
PIPELINE_AREAS, PIPELINE_REVISIONS = 300, 30
entries = []


def log(event):
    number = len(entries) + 1
    entries.append({"number": number, "logged_on": DAY, "entry": {"on": DAY, "event": event},
                    "confidential": f"secret {number}"})
    return number


def add_project(name, areas, revisions):
    def change(action):
        return log({"change": {"project": name, "action": action}})

    log({"add_project": {"name": name, "agency": "State DOT"}})
    for revision in range(1, revisions + 1):
        plans = [{"name": f"Area {area}",
                  "extent": {"plots": [f"{area}-{plot}" for plot in range(revision)],
                             "depth": f"{revision} ft"}} for area in range(areas)]
        submission = change({"submit": {"areas": plans}})
        concern = change({"raise": {"kind": "concern", "scope": {"areas": ["Area 0"]}}})
        if revision < revisions:
            change({"close": concern})
            change({"agree": {"submission": submission, "scope": "all", "by": "THPO"}})
    return submission


def consult(*arguments):
    started = time.monotonic()
    output = subprocess.run([os.environ["PROGRAM"], "office.json", "--today", DAY, *arguments],
                            check=True, stdout=subprocess.PIPE, text=True).stdout
    print(f"{arguments[0]}: {time.monotonic() - started:.2f} s")
    return output


log({"set_periods": {"review": 30, "information": 14, "survey": 60, "discovery": 2}})
for project in range(PROJECTS):
    add_project(f"Project {project}", AREAS, REVISIONS)
latest = add_project("Pipeline", PIPELINE_AREAS, PIPELINE_REVISIONS)
with open("office.json", "w") as file:
    json.dump({"entries": entries}, file)

# Only each area's last enlargement is unanswered.
assert consult("deadlines").count(" review ") == PROJECTS * AREAS + PIPELINE_AREAS
assert consult("status").count("1 concern, 4 under review") == PROJECTS
assert "secret" in consult("status", "Pipeline")
assert "secret" in consult("history", "Pipeline")

consult("agree", "Pipeline", str(latest), "--all", "--by", "THPO")
summary = consult("summary", "Pipeline")
assert summary.count("  Agreed.\n") == PIPELINE_AREAS - 1 and "secret" not in summary

consult("void", "Pipeline", str(len(entries) + 1))
assert "Agreed." not in consult("summary", "Pipeline")
