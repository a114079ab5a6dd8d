#!/usr/bin/env python3
# Runs the built program on a record of 1,000 projects and a long pipeline, some 31,000 entries.
import json
import os
import subprocess
import time

DAY = "2027-01-04"
PROJECTS, AREAS, REVISIONS = 1000, 5, 8
PIPELINE_AREAS, PIPELINE_REVISIONS = 300, 30
entries = []


def log(event):
    number = len(entries) + 1
    entries.append({"number": number, "logged_on": DAY, "entry": {"on": DAY, "event": event},
                    "confidential": f"secret {number}"})
    return number


def change(project, action):
    return log({"change": {"project": project, "action": action}})


def plan(kind, area, plots, feet):
    return {"name": f"{kind} {area}",
            "extent": {"plots": [f"{area}-{plot}" for plot in plots], "depth": f"{feet} ft"}}


def add_project(name, areas, revisions):
    log({"add_project": {"name": name, "agency": "State DOT"}})
    for revision in range(1, revisions + 1):
        plans = [plan("Area", area, range(revision), revision) for area in range(areas)]
        submission = change(name, {"submit": {"areas": plans}})
        concern = change(name, {"raise": {"kind": "concern", "scope": {"areas": ["Area 0"]}}})
        if revision < revisions:
            change(name, {"close": concern})
            change(name, {"agree": {"submission": submission, "scope": "all", "by": "THPO"}})
    return submission


def save():
    with open("office.json", "w") as file:
        json.dump({"entries": entries}, file)


def consult(*arguments, exit_code=0):
    started = time.monotonic()
    ran = subprocess.run([os.environ["PROGRAM"], "office.json", "--today", DAY, *arguments],
                         capture_output=True, text=True)
    print(f"{arguments[0]}: {time.monotonic() - started:.2f} s")
    assert ran.returncode == exit_code, ran.stderr
    return ran.stderr if exit_code else ran.stdout


log({"set_periods": {"review": 30, "information": 14, "survey": 60, "discovery": 2}})
for project in range(PROJECTS):
    add_project(f"Project {project}", AREAS, REVISIONS)
latest = add_project("Pipeline", PIPELINE_AREAS, PIPELINE_REVISIONS)
save()

# Only each area's last enlargement is unanswered.
assert consult("deadlines").count(" review ") == PROJECTS * AREAS + PIPELINE_AREAS
assert consult("status").count("1 concern, 4 under review") == PROJECTS
assert "secret" in consult("status", "Pipeline")
assert "secret" in consult("history", "Pipeline")

consult("agree", "Pipeline", str(latest), "--all", "--by", "THPO")
summary = consult("summary", "Pipeline")
assert summary.count("  Agreed.\n") == PIPELINE_AREAS - 1 and "secret" not in summary

consult("void", "Pipeline", str(len(entries) + 1))
assert "Agreed." not in consult("summary", "Pipeline")

# Every project is archived, each while it waits for a survey. Only the owed reviews stay listed.
unarchived = len(entries)
for project in range(PROJECTS):
    change(f"Project {project}", {"raise": {"kind": "survey", "scope": "all"}})
    log({"archive": f"Project {project}"})
save()

summary = consult("summary", "Pipeline")
assert consult("status").endswith(f"Archived, and not shown: {PROJECTS}\n")
consult("archive", "Pipeline")
assert consult("summary", "Pipeline") == summary
assert len(consult("status", "--archived").splitlines()) == 1 + PROJECTS + 1
rows = consult("deadlines")
assert "send the survey report" not in rows and rows.count(" Project ") == 1 + PROJECTS * AREAS
consult("void", "Pipeline", str(len(entries) + 1))
assert "Pipeline" in consult("status")

# A find in every other project brings its row back to both lists.
for project in range(0, PROJECTS, 2):
    change(f"Project {project}", {"raise": {"kind": "discovery", "scope": "all"}})
save()

assert consult("deadlines").count("respond to the discovery") == PROJECTS // 2
rows = consult("status")
assert rows.count("WORK STOPPED") == PROJECTS // 2
assert rows.endswith(f"Archived, and not shown: {PROJECTS // 2}\n")

# The first project's last plans were logged some 31,000 entries ago.
moved = ["Project 0", str(4 * REVISIONS - 1), "2027-06-01"]
consult("reschedule", *moved)
assert DAY in consult("reschedule", *moved, "--on", "2027-01-03", exit_code=1)
del entries[unarchived:]

# Half of the pipeline is under ten stops, while all of it moves again and again and is objected to.
# In the end, a plot that each area gained is submitted under a new name.
held = [f"Area {area}" for area in range(PIPELINE_AREAS // 2)]
for _ in range(10):
    change("Pipeline", {"raise": {"kind": "stop_work", "scope": {"areas": held}}})
for shift in range(PIPELINE_REVISIONS):
    plans = [plan("Area", area, range(shift, shift + 30), 1) for area in range(PIPELINE_AREAS)]
    latest = change("Pipeline", {"submit": {"areas": plans}})
    if shift < PIPELINE_REVISIONS - 1:
        reply = {"submission": latest, "scope": "all", "by": "THPO"}
        change("Pipeline", {"close": change("Pipeline", {"object": {"reply": reply}})})
plans = [plan("Site", area, [45], 1) for area in range(PIPELINE_AREAS)]
change("Pipeline", {"submit": {"areas": plans}})
save()

rows = [row.split() for row in consult("deadlines").splitlines() if "Pipeline" in row]
assert sum(row[8] == str(latest) for row in rows) == PIPELINE_AREAS
assert consult("summary", "Pipeline").count("Work must stop.") == 2 * len(held)
assert consult("status", "Pipeline").count("WORK STOPPED") == 2 * len(held)

# Each area moves onto a plot that a new one then shares. Voiding the move would free the new ones.
moved = change("Pipeline", {"submit": {"areas": [plan("Area", area, [99], 1)
                                                 for area in range(PIPELINE_AREAS)]}})
plans = [plan("Yard", area, [99], 1) for area in range(PIPELINE_AREAS)]
latest = change("Pipeline", {"submit": {"areas": plans}})
change("Pipeline", {"reschedule": {"entry": latest, "due": "2027-06-01"}})
change("Pipeline", {"raise": {"kind": "survey", "scope": {"areas": held}}})

# The same plans are agreed, sent again and objected to, again and again.
for _ in range(PIPELINE_REVISIONS):
    plans = [plan("Pit", area, [100], 1) for area in range(PIPELINE_AREAS)]
    reply = {"scope": "all", "by": "THPO"}
    reply["submission"] = change("Pipeline", {"submit": {"areas": plans}})
    change("Pipeline", {"agree": dict(reply)})
    reply["submission"] = change("Pipeline", {"submit": {"areas": plans}})
    change("Pipeline", {"close": change("Pipeline", {"object": {"reply": reply}})})
save()

assert "Agreed." not in consult("summary", "Pipeline")
assert f" {len(held)} areas " in consult("deadlines")
assert consult("history").count("secret") == 1

# Ten stops and the survey are on half of the areas, and the last concern is still open on one.
released = 11 * len(held) + 1
assert consult("void", "Pipeline", str(moved), exit_code=1).count("Yard") == released
assert consult("void", "Pipeline", str(moved), "--release").count("Yard") == released

# One area of 2,000 plots is deepened 30 times. Each time, the tribe agrees to 20 stretches, each to
# its own depth, and objects to one plot. Then there are finds on 200 plots.
del entries[1:]
PLOTS, STRETCHES, FINDS = 2000, 20, 200
labels = [f"0-{plot}" for plot in range(PLOTS)]
log({"add_project": {"name": "Long", "agency": "Corps"}})
for feet in range(1, PIPELINE_REVISIONS + 1):
    latest = change("Long", {"submit": {"areas": [plan("Line", 0, range(PLOTS), feet)]}})
    reply = {"submission": latest, "scope": {"areas": ["Line 0"]}, "by": "THPO"}
    for stretch in range(STRETCHES):
        limit = {"plots": {"only": labels[stretch::STRETCHES]}, "to": f"{feet * 12 - stretch / 2} in"}
        change("Long", {"agree": {**reply, "limit": limit}})
    objection = {**reply, "limit": {"plots": {"only": [labels[feet]]}}}
    change("Long", {"close": change("Long", {"object": {"reply": objection}})})
for label in labels[-FINDS:]:
    change("Long", {"raise": {"kind": "discovery", "scope": {"plots": [label]}}})
save()

rows = consult("deadlines")
assert rows.count("respond to the discovery") == FINDS and rows.count(" review ") == 1
answer = ["Long", str(latest), "--area", "Line 0", "--by", "THPO"]
pasted = ",".join(labels[:100]).replace("-", "\u2011")
receipt = consult("agree", *answer, "--except", pasted).splitlines()
assert receipt[1].startswith("Left out, but still agreed: 0-30 to 343 in; ")
assert receipt[1].count("0-") == 100
consult("object", *answer, "--plots", ",".join(labels[:100]))
consult("raise", "Long", "survey", "--plots", ",".join(labels[100:200]))
summary = consult("summary", "Long")
assert f"  {', '.join(labels[-FINDS:])}: Work must stop." in summary
assert f"  {', '.join(labels[:100])}: The tribe objects." in summary
assert f"  {', '.join(labels[200:-FINDS])}: Agreed.\n" in summary
assert " 100 plots " in consult("deadlines")
assert "Line 0: WORK STOPPED" in consult("status", "Long")
consult("void", "Long", str(len(entries) + 1))
assert ": Agreed.\n" in consult("summary", "Long")
