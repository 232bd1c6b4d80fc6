# searchwords

A server that follows the rewordings in a help site's searches. The site sends anonymous searches,
clicks and quick returns over UDP. The writer gets suggested synonyms, titles that attract the wrong
readers, and clusters of questions with no answer.

## Try it

    stet build
    tmp/main --events 127.0.0.1:7700 --reports 7701 --quiet 1s

In another terminal, play some readers, and ask for the reports:

    examples/readers.py 7700
    sleep 2
    echo all | curl -s telnet://127.0.0.1:7701

```
# Searches
519 searches in 93 quests, from 79 visits
60 answered, 389 half-typed, 0 unknown, 0 repeated, 7 misspelled, 63 failed

# Suggested synonyms
visits  readers say  what works  as in         answered by
    14  remove       deactivate  remove user   /team/members
     9  teammate     members     add teammate  /team/members

# Titles that attract the wrong readers
came back  title         page       searched for  wanted
 11 of 14  Key concepts  /concepts  api key (11)  /api/tokens (11)

# Questions with no answer
visits  topic    question        went on to
    18  dark     dark mode (12)
                 dark theme (6)  /pricing (6)
     8  receipt  receipt (8)     /invoices (8)

# Failed phrases, and the pages that answered them
visits  failed phrase  answered by    found with
    14  remove user    /team/members  deactivate user (14)
    11  api key        /api/tokens    api token (11)
     9  add teammate   /team/members  add members (9)

# Spelling fixes
visits  typed   meant
     7  invoce  invoice
```

| Option | Meaning | Default |
|-|-|-|
| `--events HOST:PORT` | Where events arrive. Senders aren't checked, so use a private network | required |
| `--reports PORT` | The TCP port for reports, on 127.0.0.1 only | required |
| `--data DIR` | Where events are saved | `data` |
| `--min-visits N` | How many separate visits must use a phrase before it's shown | 5 |
| `--quiet TIME` | How long a visit must be silent before it counts | `30m` |
| `--keep-days N` | How long a visit is kept | 90 |

## Sending events

A datagram has one or more JSON objects, one on each line. The server never replies.

    {"visit":"9f2c","seq":1,"ms":0,"type":"search","text":"api key"}
    {"visit":"9f2c","seq":2,"ms":2100,"type":"click","path":"/concepts","title":"Key concepts"}
    {"visit":"9f2c","seq":3,"ms":6400,"type":"return"}

- `visit` is a random id of up to 64 bytes, new for each visit.
- `seq` numbers the visit's events, from 1 to at most 1,000, with no gaps. So events may arrive in
  any order, and it's safe to send them twice.
- `ms` is the time in milliseconds, from any starting point.
- `text` may have 256 bytes, and `path` and `title` 512. It's fine to send a search at each keystroke.
- `return` says that the reader quickly left the page that they had just clicked. The site decides
  what's quick. A click with no return counts as satisfying the reader.

## Reading reports

Connect, send one line, and read until the connection closes. The line is `all`, or one of `summary`,
`synonyms`, `titles`, `unanswered`, `detours` and `spellings`. `status` says how many events are
kept, how many were dropped, and why. NOTES.md has the rules behind each report.

The server keeps up to two million events. With that many ordinary ones, it used about 200 MB, and a
report took 3 seconds. With every text unique and at its longest, that was 9 GB and 105 seconds. A
report that runs out of memory loses its connection, and the server carries on. slow/full_store.py
runs both loads.

## Limits

- Readers who go from "slack" to "teams" in two different phrases can't be told from readers who
  reword, so that can be suggested as a synonym.
- A doubtful rewording, such as "bill" and then "invoice", makes no synonym. It's left for the writer
  to judge, under "went on to" in `unanswered`, or in `detours`.
- The analysis assumes that the manual is in English.
- No event ends a visit, so one whose last events are lost looks as if the reader stopped there.

## What's proved, and what's tested

Proved:
- Dividing a visit into quests puts each of its searches in exactly one.
- A search that's the start of a longer one in the same visit is never marked as failed. Nor is one
  that titles or other visits have shown to be half-typed, or one that's judged to be in the middle
  of an edit. Finding those is only tested.
- Two phrases that are judged to be a change of subject or a spelling fix yield no words for a
  synonym. The judgment itself is a heuristic, and is only tested.
- The tallies behind the reports count a visit once, and give out a finding only when enough
  separate visits share it. That the reports take every phrase from a tally is only tested.
- Recording an event that's already saved changes nothing.

Checked on every write: a saved event is never rewritten.

The rest is only tested, including what each report selects, that editing a word in place gives the
same synonyms as typing afresh, lost and reordered datagrams, expiry, and recovery from crashes and
a full disk.
