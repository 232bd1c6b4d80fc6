# Searches
522 searches in 93 quests, from 79 visits
60 answered, 392 half-typed, 0 unknown, 0 repeated, 7 misspelled, 63 failed

# Suggested synonyms
visits  readers say  what works  as in         answered by
    14  remove       deactivate  remove user   /team/members
     9  teammate     members     add teammate  /team/members

# Pairs for you to judge
visits  readers say  what works  answered by
    11  api key      api token   /api/tokens
     8  receipt      invoice     /invoices
     6  dark theme   pricing     /pricing

# Titles that attract the wrong readers
came back  title         page       searched for  wanted
 11 of 14  Key concepts  /concepts  api key (11)  /api/tokens (11)

# Questions with no answer
visits  topic    question        went on to
    18  dark     dark mode (12)
                 dark theme (6)  /pricing (6)
     8  receipt  receipt (8)     /invoices (8)

# Failed phrases, and the pages that answered them
visits  failed phrase  answered by    found with
    14  remove user    /team/members  deactivate user (14)
    11  api key        /api/tokens    api token (11)
     9  add teammate   /team/members  add members (9)

# Spelling fixes
visits  typed   meant
     7  invoce  invoice
