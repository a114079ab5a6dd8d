#!/usr/bin/env python3
# Runs the built program on one very long area.
from records import Record, consult, plan, reply_to

PLOTS, DEEPENINGS, STRETCHES, FINDS = 2000, 30, 20, 200


def answers_to_parts_of_a_long_area():
    # One area of 2,000 plots is deepened 30 times. Each time, the tribe agrees to 20 stretches,
    # each to its own depth, and objects to one plot. Then there are finds on 200 plots.
    record = Record()
    labels = [f"0-{plot}" for plot in range(PLOTS)]
    record.log({"add_project": {"name": "Long", "agency": "Corps"}})
    for feet in range(1, DEEPENINGS + 1):
        submission = record.submit("Long", [plan("Line", 0, range(PLOTS), feet)])
        reply = {**reply_to(submission), "scope": {"areas": ["Line 0"]}}
        for stretch in range(STRETCHES):
            limit = {"plots": {"only": labels[stretch::STRETCHES]},
                     "to": f"{feet * 12 - stretch / 2} in"}
            record.change("Long", {"agree": {**reply, "limit": limit}})
        record.object_and_close("Long", {**reply, "limit": {"plots": {"only": [labels[feet]]}}})
    for label in labels[-FINDS:]:
        record.raise_matter("Long", "discovery", {"plots": [label]})
    record.save()

    rows = consult("deadlines")
    assert rows.count("respond to the discovery") == FINDS and rows.count(" review ") == 1
    answer = ["Long", str(record.last_plans["Long"]), "--area", "Line 0", "--by", "THPO"]
    pasted = ",".join(labels[:100]).replace("-", "\u2011")
    receipt = consult("agree", *answer, "--except", pasted).splitlines()
    assert receipt[1].startswith("Left out, but still agreed: 0-30 to 343 in; ")
    assert receipt[1].count("0-") == 100
    consult("object", *answer, "--plots", ",".join(labels[:100]))
    consult("raise", "Long", "survey", "--plots", ",".join(labels[100:200]))
    summary = consult("summary", "Long")
    assert f"  {', '.join(labels[-FINDS:])}: Work must stop." in summary
    assert f"  {', '.join(labels[:100])}: The tribe objects." in summary
    assert f"  {', '.join(labels[200:-FINDS])}: Agreed.\n" in summary
    assert " 100 plots " in consult("deadlines")
    assert "Line 0: WORK STOPPED" in consult("status", "Long")
    consult("void", "Long", str(record.next_number()))
    assert ": Agreed.\n" in consult("summary", "Long")


answers_to_parts_of_a_long_area()
