{
  "rules": {
    "roles": {"solicitor": "counsel", "manager": "client", "landlord": "outsider"},
    "boilerplate": ["Lee Chen, Chen and Partners"]
  },
  "people": [
    {"id": "lee", "name": "Lee Chen", "roles": [{"role": "solicitor", "from": "2020-01-01"}]},
    {"id": "ann", "name": "Ann Roy", "roles": [{"role": "manager", "from": "2020-01-01"}]},
    {"id": "dan", "name": "Dan Fox",
     "roles": [{"role": "manager", "from": "2020-01-01", "until": "2025-06-30"}]},
    {"id": "sam", "name": "Sam Vale", "roles": [{"role": "landlord", "from": "2020-01-01"}]}
  ],
  "messages": [
    {"id": "m1", "date": "2025-03-03", "from": "sam", "to": ["ann"], "subject": "Rent",
     "body": "The rent doubles in May.", "tags": [{"purpose": "business"}]},
    {"id": "m2", "date": "2025-03-04", "from": "lee", "to": ["ann"], "subject": "Rent",
     "body": "Sam's notice came too late, so refuse the increase.\nLee Chen, Chen and Partners",
     "tags": [{"purpose": "legal_advice"}],
     "attachments": [{"id": "m2-a", "name": "lease.pdf", "text": "The rent is reviewed each year.",
                      "tags": [{"purpose": "business"}]}]},
    {"id": "m3", "date": "2025-03-05", "from": "ann", "to": ["dan"], "subject": "Budget",
     "body": "Leave the budget as it is.\n> Sam's notice came too late,\n> so refuse the increase.",
     "tags": [{"purpose": "business"}]},
    {"id": "m4", "date": "2025-06-10", "from": "lee", "to": ["ann", "dan"], "subject": "Friday",
     "body": "See you at noon. Settle for anything under $40,000.",
     "tags": [{"purpose": "legal_advice", "passage": "Settle for anything under $40,000"}]},
    {"id": "m5", "date": "2025-07-02", "from": "ann", "to": ["dan"], "subject": "News",
     "body": "How's the new job? We were told to settle for anything under $40,000.",
     "tags": [{"purpose": "personal"}]}
  ],
  "quotes": [
    {"source": "m2", "target": "m3", "passage": "Sam's notice came too late, so refuse the increase."}
  ],
  "rulings": [
    {"finding": "copy", "by": "lee", "date": "2026-01-05", "document": "m5", "source": "m4"},
    {"finding": "no_waiver", "by": "lee", "date": "2026-01-05", "document": "m5"}
  ]
}
