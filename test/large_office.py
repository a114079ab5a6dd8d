#!/usr/bin/env python3
# Runs the built program on 1,000 projects, and archives them.
from records import AREAS, DAY, PIPELINE_AREAS, PROJECTS, busy_record, consult


def archived_record():
    """Every project but the pipeline is archived, each while it waits for a survey."""
    record = busy_record()
    for project in range(PROJECTS):
        record.raise_matter(f"Project {project}", "survey", "all")
        record.log({"archive": f"Project {project}"})
    return record


def everyday_work():
    record = busy_record()
    record.save()

    # Only each area's last enlargement is unanswered.
    assert consult("deadlines").count(" review ") == PROJECTS * AREAS + PIPELINE_AREAS
    assert consult("status").count("1 concern, 4 under review") == PROJECTS
    assert "secret" in consult("status", "Pipeline")
    assert "secret" in consult("history", "Pipeline")

    consult("agree", "Pipeline", str(record.last_plans["Pipeline"]), "--all", "--by", "THPO")
    summary = consult("summary", "Pipeline")
    assert summary.count("  Agreed.\n") == PIPELINE_AREAS - 1 and "secret" not in summary

    consult("void", "Pipeline", str(record.next_number()))
    assert "Agreed." not in consult("summary", "Pipeline")


def archiving():
    record = archived_record()
    record.save()

    summary = consult("summary", "Pipeline")
    assert consult("status").endswith(f"Archived, and not shown: {PROJECTS}\n")
    consult("archive", "Pipeline")
    assert consult("summary", "Pipeline") == summary
    assert len(consult("status", "--archived").splitlines()) == 1 + PROJECTS + 1

    # Only the owed reviews stay listed.
    rows = consult("deadlines")
    assert "send the survey report" not in rows and rows.count(" Project ") == 1 + PROJECTS * AREAS
    consult("void", "Pipeline", str(record.next_number()))
    assert "Pipeline" in consult("status")


def finds_in_archived_projects():
    record = archived_record()
    for project in range(0, PROJECTS, 2):
        record.raise_matter(f"Project {project}", "discovery", "all")
    record.save()

    # A find brings its project's row back to both lists.
    assert consult("deadlines").count("respond to the discovery") == PROJECTS // 2
    rows = consult("status")
    assert rows.count("WORK STOPPED") == PROJECTS // 2
    assert rows.endswith(f"Archived, and not shown: {PROJECTS // 2}\n")

    # The first project's last plans were logged some 31,000 entries ago.
    moved = ["Project 0", str(record.last_plans["Project 0"]), "2027-06-01"]
    consult("reschedule", *moved)
    assert DAY in consult("reschedule", *moved, "--on", "2027-01-03", exit_code=1)


everyday_work()
archiving()
finds_in_archived_projects()
