{"entries": [
  {"number": 1, "logged_on": "2027-01-07", "entry": {"on": "2027-01-07", "event": {"set_periods": {"review": 30, "information": 14, "survey": 60, "discovery": 2}}}, "confidential": ""},
  {"number": 2, "logged_on": "2027-01-07", "entry": {"on": "2027-01-07", "event": {"add_project": {"name": "P", "agency": "DOT"}}}, "confidential": ""},
  {"number": 3, "logged_on": "2027-01-07", "entry": {"on": "2026-10-01", "event": {"change": {"project": "P", "action": {"submit": {"areas": [{"name": "Pad", "extent": {"plots": ["A-1", "O'DELL"], "depth": "1 m"}}], "withdrawn": []}}}}}, "confidential": ""},
  {"number": 4, "logged_on": "2027-01-07", "entry": {"on": "2026-10-10", "event": {"change": {"project": "P", "action": {"agree": {"submission": 3, "scope": "all", "by": "THPO"}}}}}, "confidential": ""},
  {"number": 5, "logged_on": "2027-01-07", "entry": {"on": "2027-01-06", "event": {"change": {"project": "P", "action": {"raise": {"kind": "discovery", "scope": {"plots": ["A-1"]}, "public_text": ""}}}}}, "confidential": ""},
  {"number": 6, "logged_on": "2027-01-07", "entry": {"on": "2027-01-07", "event": {"change": {"project": "P", "action": {"submit": {"areas": [{"name": "Pad", "extent": {"plots": ["A\u20111", "O\u2019DELL"], "depth": "1 m"}}], "withdrawn": []}}}}}, "confidential": ""}
]}
