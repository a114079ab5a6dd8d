# Helps the large_ scripts build a record and run the built program on it. Each of their scenes
# saves a record of its own, so any of them can be run without the others.
import json
import os
import subprocess
import time

DAY = "2027-01-04"
PROJECTS, AREAS, REVISIONS = 1000, 5, 8
PIPELINE_AREAS, PIPELINE_REVISIONS = 300, 30


class Record:
    """A record's entries, written straight to its file, since logging each would take hours."""

    def __init__(self):
        self.entries = []
        self.last_plans = {}  # the number of each project's last submission
        self.log({"set_periods": {"review": 30, "information": 14, "survey": 60, "discovery": 2}})

    def next_number(self):
        return len(self.entries) + 1

    def log(self, event):
        number = self.next_number()
        self.entries.append({"number": number, "logged_on": DAY,
                             "entry": {"on": DAY, "event": event},
                             "confidential": f"secret {number}"})
        return number

    def change(self, project, action):
        return self.log({"change": {"project": project, "action": action}})

    def submit(self, project, plans):
        self.last_plans[project] = self.change(project, {"submit": {"areas": plans}})
        return self.last_plans[project]

    def raise_matter(self, project, kind, scope):
        return self.change(project, {"raise": {"kind": kind, "scope": scope}})

    def object_and_close(self, project, reply):
        self.change(project, {"close": self.change(project, {"object": {"reply": reply}})})

    def save(self):
        with open("office.json", "w") as file:
            json.dump({"entries": self.entries}, file)


def plan(kind, area, plots, feet):
    return {"name": f"{kind} {area}",
            "extent": {"plots": [f"{area}-{plot}" for plot in plots], "depth": f"{feet} ft"}}


def reply_to(submission):
    return {"submission": submission, "scope": "all", "by": "THPO"}


def consult(*arguments, exit_code=0):
    started = time.monotonic()
    ran = subprocess.run([os.environ["PROGRAM"], "office.json", "--today", DAY, *arguments],
                         capture_output=True, text=True)
    print(f"{arguments[0]}: {time.monotonic() - started:.2f} s")
    assert ran.returncode == exit_code, ran.stderr
    return ran.stderr if exit_code else ran.stdout


def add_project(record, name, areas, revisions):
    """Each revision enlarges every area. All but the last are agreed, and their concerns closed."""
    record.log({"add_project": {"name": name, "agency": "State DOT"}})
    for revision in range(1, revisions + 1):
        plans = [plan("Area", area, range(revision), revision) for area in range(areas)]
        submission = record.submit(name, plans)
        concern = record.raise_matter(name, "concern", {"areas": ["Area 0"]})
        if revision < revisions:
            record.change(name, {"close": concern})
            record.change(name, {"agree": reply_to(submission)})


def busy_record():
    """1,000 projects and a long pipeline, some 31,000 entries."""
    record = Record()
    for project in range(PROJECTS):
        add_project(record, f"Project {project}", AREAS, REVISIONS)
    add_project(record, "Pipeline", PIPELINE_AREAS, PIPELINE_REVISIONS)
    return record
