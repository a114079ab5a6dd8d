{"entries": [
  {"number": 1, "logged_on": "2027-01-07", "entry": {"on": "2026-09-01", "event": {"set_periods": {"review": 30, "information": 14, "survey": 60, "discovery": 2}}}, "confidential": ""},
  {"number": 2, "logged_on": "2027-01-07", "entry": {"on": "2026-09-01", "event": {"add_project": {"name": "Highway 9", "agency": "DOT"}}}, "confidential": ""},
  {"number": 3, "logged_on": "2027-01-07", "entry": {"on": "2026-10-01", "event": {"change": {"project": "Highway 9", "action": {"submit": {"areas": [{"name": "Pad", "extent": {"plots": ["LOT 1"], "depth": "1 m"}}], "withdrawn": []}}}}}, "confidential": ""},
  {"number": 4, "logged_on": "2027-01-07", "entry": {"on": "2026-10-10", "event": {"change": {"project": "Highway 9", "action": {"agree": {"submission": 3, "scope": "all", "by": "THPO"}}}}}, "confidential": ""},
  {"number": 5, "logged_on": "2027-01-07", "entry": {"on": "2026-11-02", "event": {"change": {"project": "Highway 9", "action": {"submit": {"areas": [{"name": "Pad", "extent": {"plots": ["LOT 1", "LOT  1"], "depth": "1 m"}}], "withdrawn": []}}}}}, "confidential": ""},
  {"number": 6, "logged_on": "2027-01-07", "entry": {"on": "2027-01-07", "event": {"change": {"project": "Highway 9", "action": {"reschedule": {"entry": 5, "due": "2027-02-01"}}}}}, "confidential": ""}
]}
