#!/usr/bin/env python3
# Runs the built program on the largest records. Each scene builds and saves a record of its own, so
# any of them can be run without the others.
import json
import os
import subprocess
import time

DAY = "2027-01-04"
PROJECTS, AREAS, REVISIONS = 1000, 5, 8
PIPELINE_AREAS, PIPELINE_REVISIONS = 300, 30
HELD = [f"Area {area}" for area in range(PIPELINE_AREAS // 2)]
STOPS = 10
PLOTS, DEEPENINGS, STRETCHES, FINDS = 2000, 30, 20, 200


class Record:
    """A record's entries, written straight to its file, since logging each would take hours."""

    def __init__(self):
        self.entries = []
        self.last_plans = {}  # the number of each project's last submission
        self.log({"set_periods": {"review": 30, "information": 14, "survey": 60, "discovery": 2}})

    def next_number(self):
        return len(self.entries) + 1

    def log(self, event):
        number = self.next_number()
        self.entries.append({"number": number, "logged_on": DAY,
                             "entry": {"on": DAY, "event": event},
                             "confidential": f"secret {number}"})
        return number

    def change(self, project, action):
        return self.log({"change": {"project": project, "action": action}})

    def submit(self, project, plans):
        self.last_plans[project] = self.change(project, {"submit": {"areas": plans}})
        return self.last_plans[project]

    def raise_matter(self, project, kind, scope):
        return self.change(project, {"raise": {"kind": kind, "scope": scope}})

    def object_and_close(self, project, reply):
        self.change(project, {"close": self.change(project, {"object": {"reply": reply}})})

    def save(self):
        with open("office.json", "w") as file:
            json.dump({"entries": self.entries}, file)


def plan(kind, area, plots, feet):
    return {"name": f"{kind} {area}",
            "extent": {"plots": [f"{area}-{plot}" for plot in plots], "depth": f"{feet} ft"}}


def pipeline_plans(kind, plots):
    return [plan(kind, area, plots, 1) for area in range(PIPELINE_AREAS)]


def reply_to(submission):
    return {"submission": submission, "scope": "all", "by": "THPO"}


def consult(*arguments, exit_code=0):
    started = time.monotonic()
    ran = subprocess.run([os.environ["PROGRAM"], "office.json", "--today", DAY, *arguments],
                         capture_output=True, text=True)
    print(f"{arguments[0]}: {time.monotonic() - started:.2f} s")
    assert ran.returncode == exit_code, ran.stderr
    return ran.stderr if exit_code else ran.stdout


# The records that scenes start from.

def add_project(record, name, areas, revisions):
    """Each revision enlarges every area. All but the last are agreed, and their concerns closed."""
    record.log({"add_project": {"name": name, "agency": "State DOT"}})
    for revision in range(1, revisions + 1):
        plans = [plan("Area", area, range(revision), revision) for area in range(areas)]
        submission = record.submit(name, plans)
        concern = record.raise_matter(name, "concern", {"areas": ["Area 0"]})
        if revision < revisions:
            record.change(name, {"close": concern})
            record.change(name, {"agree": reply_to(submission)})


def busy_record():
    """1,000 projects and a long pipeline, some 31,000 entries."""
    record = Record()
    for project in range(PROJECTS):
        add_project(record, f"Project {project}", AREAS, REVISIONS)
    add_project(record, "Pipeline", PIPELINE_AREAS, PIPELINE_REVISIONS)
    return record


def archived_record():
    """Every project but the pipeline is archived, each while it waits for a survey."""
    record = busy_record()
    for project in range(PROJECTS):
        record.raise_matter(f"Project {project}", "survey", "all")
        record.log({"archive": f"Project {project}"})
    return record


def stopped_record():
    """Half of the pipeline is under ten stops, while all of it moves again and again and is
    objected to. In the end, a plot that each area gained is submitted under a new name. Returns the
    record, and the number of the last move."""
    record = busy_record()
    for _ in range(STOPS):
        record.raise_matter("Pipeline", "stop_work", {"areas": HELD})
    for shift in range(PIPELINE_REVISIONS):
        last_move = record.submit("Pipeline", pipeline_plans("Area", range(shift, shift + 30)))
        if shift < PIPELINE_REVISIONS - 1:
            record.object_and_close("Pipeline", reply_to(last_move))
    record.submit("Pipeline", pipeline_plans("Site", [45]))
    return record, last_move


# The scenes.

def everyday_work():
    record = busy_record()
    record.save()

    # Only each area's last enlargement is unanswered.
    assert consult("deadlines").count(" review ") == PROJECTS * AREAS + PIPELINE_AREAS
    assert consult("status").count("1 concern, 4 under review") == PROJECTS
    assert "secret" in consult("status", "Pipeline")
    assert "secret" in consult("history", "Pipeline")

    consult("agree", "Pipeline", str(record.last_plans["Pipeline"]), "--all", "--by", "THPO")
    summary = consult("summary", "Pipeline")
    assert summary.count("  Agreed.\n") == PIPELINE_AREAS - 1 and "secret" not in summary

    consult("void", "Pipeline", str(record.next_number()))
    assert "Agreed." not in consult("summary", "Pipeline")


def archiving():
    record = archived_record()
    record.save()

    summary = consult("summary", "Pipeline")
    assert consult("status").endswith(f"Archived, and not shown: {PROJECTS}\n")
    consult("archive", "Pipeline")
    assert consult("summary", "Pipeline") == summary
    assert len(consult("status", "--archived").splitlines()) == 1 + PROJECTS + 1

    # Only the owed reviews stay listed.
    rows = consult("deadlines")
    assert "send the survey report" not in rows and rows.count(" Project ") == 1 + PROJECTS * AREAS
    consult("void", "Pipeline", str(record.next_number()))
    assert "Pipeline" in consult("status")


def finds_in_archived_projects():
    record = archived_record()
    for project in range(0, PROJECTS, 2):
        record.raise_matter(f"Project {project}", "discovery", "all")
    record.save()

    # A find brings its project's row back to both lists.
    assert consult("deadlines").count("respond to the discovery") == PROJECTS // 2
    rows = consult("status")
    assert rows.count("WORK STOPPED") == PROJECTS // 2
    assert rows.endswith(f"Archived, and not shown: {PROJECTS // 2}\n")

    # The first project's last plans were logged some 31,000 entries ago.
    moved = ["Project 0", str(record.last_plans["Project 0"]), "2027-06-01"]
    consult("reschedule", *moved)
    assert DAY in consult("reschedule", *moved, "--on", "2027-01-03", exit_code=1)


def stops_on_a_moving_pipeline():
    record, last_move = stopped_record()
    record.save()

    rows = [row.split() for row in consult("deadlines").splitlines() if "Pipeline" in row]
    assert sum(row[8] == str(last_move) for row in rows) == PIPELINE_AREAS
    assert consult("summary", "Pipeline").count("Work must stop.") == 2 * len(HELD)
    assert consult("status", "Pipeline").count("WORK STOPPED") == 2 * len(HELD)


def take_backs_and_releases():
    record, _ = stopped_record()

    # Each area moves onto a plot that a new one then shares. Voiding that would free the new ones.
    move = record.submit("Pipeline", pipeline_plans("Area", [99]))
    yards = record.submit("Pipeline", pipeline_plans("Yard", [99]))
    record.change("Pipeline", {"reschedule": {"entry": yards, "due": "2027-06-01"}})
    record.raise_matter("Pipeline", "survey", {"areas": HELD})

    # The same plans are agreed, sent again and objected to, again and again.
    pits = pipeline_plans("Pit", [100])
    for _ in range(PIPELINE_REVISIONS):
        record.change("Pipeline", {"agree": reply_to(record.submit("Pipeline", pits))})
        record.object_and_close("Pipeline", reply_to(record.submit("Pipeline", pits)))
    record.save()

    assert "Agreed." not in consult("summary", "Pipeline")
    assert f" {len(HELD)} areas " in consult("deadlines")
    assert consult("history").count("secret") == 1

    # The stops and the survey are on half of the areas, and the last concern is still open on one.
    released = (STOPS + 1) * len(HELD) + 1
    assert consult("void", "Pipeline", str(move), exit_code=1).count("Yard") == released
    assert consult("void", "Pipeline", str(move), "--release").count("Yard") == released


def answers_to_parts_of_a_long_area():
    # One area of 2,000 plots is deepened 30 times. Each time, the tribe agrees to 20 stretches,
    # each to its own depth, and objects to one plot. Then there are finds on 200 plots.
    record = Record()
    labels = [f"0-{plot}" for plot in range(PLOTS)]
    record.log({"add_project": {"name": "Long", "agency": "Corps"}})
    for feet in range(1, DEEPENINGS + 1):
        submission = record.submit("Long", [plan("Line", 0, range(PLOTS), feet)])
        reply = {**reply_to(submission), "scope": {"areas": ["Line 0"]}}
        for stretch in range(STRETCHES):
            limit = {"plots": {"only": labels[stretch::STRETCHES]},
                     "to": f"{feet * 12 - stretch / 2} in"}
            record.change("Long", {"agree": {**reply, "limit": limit}})
        record.object_and_close("Long", {**reply, "limit": {"plots": {"only": [labels[feet]]}}})
    for label in labels[-FINDS:]:
        record.raise_matter("Long", "discovery", {"plots": [label]})
    record.save()

    rows = consult("deadlines")
    assert rows.count("respond to the discovery") == FINDS and rows.count(" review ") == 1
    answer = ["Long", str(record.last_plans["Long"]), "--area", "Line 0", "--by", "THPO"]
    pasted = ",".join(labels[:100]).replace("-", "\u2011")
    receipt = consult("agree", *answer, "--except", pasted).splitlines()
    assert receipt[1].startswith("Left out, but still agreed: 0-30 to 343 in; ")
    assert receipt[1].count("0-") == 100
    consult("object", *answer, "--plots", ",".join(labels[:100]))
    consult("raise", "Long", "survey", "--plots", ",".join(labels[100:200]))
    summary = consult("summary", "Long")
    assert f"  {', '.join(labels[-FINDS:])}: Work must stop." in summary
    assert f"  {', '.join(labels[:100])}: The tribe objects." in summary
    assert f"  {', '.join(labels[200:-FINDS])}: Agreed.\n" in summary
    assert " 100 plots " in consult("deadlines")
    assert "Line 0: WORK STOPPED" in consult("status", "Long")
    consult("void", "Long", str(record.next_number()))
    assert ": Agreed.\n" in consult("summary", "Long")


for scene in [everyday_work, archiving, finds_in_archived_projects, stops_on_a_moving_pipeline,
              take_backs_and_releases, answers_to_parts_of_a_long_area]:
    print(f"# {scene.__name__}")
    scene()
