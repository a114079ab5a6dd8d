#!/usr/bin/env python3
# Runs the built program on a project of 300 areas that keep moving, among 1,000 other projects.
from records import PIPELINE_AREAS, PIPELINE_REVISIONS, busy_record, consult, plan, reply_to

HELD = [f"Area {area}" for area in range(PIPELINE_AREAS // 2)]
STOPS = 10


def pipeline_plans(kind, plots):
    return [plan(kind, area, plots, 1) for area in range(PIPELINE_AREAS)]


def stopped_record():
    """Half of the pipeline is under ten stops, while all of it moves again and again and is
    objected to. In the end, a plot that each area gained is submitted under a new name. Returns the
    record, and the number of the last move."""
    record = busy_record()
    for _ in range(STOPS):
        record.raise_matter("Pipeline", "stop_work", {"areas": HELD})
    for shift in range(PIPELINE_REVISIONS):
        last_move = record.submit("Pipeline", pipeline_plans("Area", range(shift, shift + 30)))
        if shift < PIPELINE_REVISIONS - 1:
            record.object_and_close("Pipeline", reply_to(last_move))
    record.submit("Pipeline", pipeline_plans("Site", [45]))
    return record, last_move


def stops_on_a_moving_pipeline():
    record, last_move = stopped_record()
    record.save()

    rows = [row.split() for row in consult("deadlines").splitlines() if "Pipeline" in row]
    assert sum(row[8] == str(last_move) for row in rows) == PIPELINE_AREAS
    assert consult("summary", "Pipeline").count("Work must stop.") == 2 * len(HELD)
    assert consult("status", "Pipeline").count("WORK STOPPED") == 2 * len(HELD)


def take_backs_and_releases():
    record, _ = stopped_record()

    # Each area moves onto a plot that a new one then shares. Voiding that would free the new ones.
    move = record.submit("Pipeline", pipeline_plans("Area", [99]))
    yards = record.submit("Pipeline", pipeline_plans("Yard", [99]))
    record.change("Pipeline", {"reschedule": {"entry": yards, "due": "2027-06-01"}})
    record.raise_matter("Pipeline", "survey", {"areas": HELD})

    # The same plans are agreed, sent again and objected to, again and again.
    pits = pipeline_plans("Pit", [100])
    for _ in range(PIPELINE_REVISIONS):
        record.change("Pipeline", {"agree": reply_to(record.submit("Pipeline", pits))})
        record.object_and_close("Pipeline", reply_to(record.submit("Pipeline", pits)))
    record.save()

    assert "Agreed." not in consult("summary", "Pipeline")
    assert f" {len(HELD)} areas " in consult("deadlines")
    assert consult("history").count("secret") == 1

    # The stops and the survey are on half of the areas, and the last concern is still open on one.
    released = (STOPS + 1) * len(HELD) + 1
    assert consult("void", "Pipeline", str(move), exit_code=1).count("Yard") == released
    assert consult("void", "Pipeline", str(move), "--release").count("Yard") == released


stops_on_a_moving_pipeline()
take_backs_and_releases()
