# searchwords

searchwords is a server that shows a manual's writer which words its readers search for. The help
site sends it anonymous searches, clicks and quick returns over UDP, and it follows how readers
reword the searches that fail. The writer gets suggested synonyms, titles that attract the wrong
readers, and clusters of questions with no answer. She can also look up how one phrase fares, judge
pairs of phrases, and export the ones that she accepts.

## Try it

Build the server, and start it:

    stet build
    tmp/main --events 127.0.0.1:7700 --reports 7701 --quiet 1s

In another terminal, play some readers, and ask for the reports:

    examples/readers.py 7700
    sleep 2
    echo all | curl -s telnet://127.0.0.1:7701

```
# Searches
522 searches in 93 quests, from 79 visits
60 answered, 392 half-typed, 0 unknown, 0 repeated, 7 misspelled, 63 failed

# Suggested synonyms
visits  readers say  what works  as in         answered by
    14  remove       deactivate  remove user   /team/members
     9  teammate     members     add teammate  /team/members

# Pairs for you to judge
visits  readers say  what works  answered by
    11  api key      api token   /api/tokens
     8  receipt      invoice     /invoices
     6  dark theme   pricing     /pricing

# Titles that attract the wrong readers
came back  title         page       searched for  wanted
 11 of 14  Key concepts  /concepts  api key (11)  /api/tokens (11)

# Questions with no answer
visits  topic    question        went on to
    18  dark     dark mode (12)
                 dark theme (6)  /pricing (6)
     8  receipt  receipt (8)     /invoices (8)

# Failed phrases, and the pages that answered them
visits  failed phrase  answered by    found with
    14  remove user    /team/members  deactivate user (14)
    11  api key        /api/tokens    api token (11)
     9  add teammate   /team/members  add members (9)

# Spelling fixes
visits  typed   meant
     7  invoce  invoice
```

## What the reports mean

- A **visit** is one reader's time on the site. It counts once it has gone quiet.
- A search is **answered** if the reader clicked a page and stayed on it.
- A search is **half-typed** if the reader hadn't finished it, as with "invo" on the way to
  "invoice". It never counts as a failure, and no report quotes it.
- A **gap** is a hole in the numbers of a visit's events, so an event was lost there. Nobody knows
  how the search before a gap ended, so the summary calls it **unknown**, along with any search for
  the same phrase in that visit that would otherwise fail.
- A **long silence** is more than five minutes between two events of a visit.
- A search with no answer is **misspelled** if the reader went on to fix a typo in it, and
  **repeated** if the same phrase was answered elsewhere in the visit. Any other has **failed**.
- A **quest** is a run of searches for one need, such as "remove user" and then "delete user". It
  ends at an answer, a change of subject, a gap or a long silence.

NOTES.md has the exact rules behind each of these, and behind each report.

## Running the server

| Option | Meaning | Default |
|-|-|-|
| `--events HOST:PORT` | Where events arrive. Senders aren't checked, so use a private network | required |
| `--reports PORT` | The TCP port for reports, on 127.0.0.1 only | required |
| `--data DIR` | Where events and verdicts are saved | `data` |
| `--min-visits N` | How many separate visits must use a phrase before it's shown | 5 |
| `--quiet TIME` | How long a visit must be silent before it counts | `30m` |
| `--keep-days N` | How long a visit is kept | 90 |

The exit code is 2 for a bad option, 3 if another server is using the data, 4 if the data is
damaged, and 1 for any other failure.

## Sending events

A datagram has one or more JSON objects, one on each line. The server never replies.

    {"visit":"9f2c","seq":1,"ms":0,"type":"search","text":"api key"}
    {"visit":"9f2c","seq":2,"ms":2100,"type":"click","path":"/concepts","title":"Key concepts"}
    {"visit":"9f2c","seq":3,"ms":6400,"type":"return"}

- `visit` is a random id of up to 64 bytes, new for each visit.
- `seq` numbers the visit's events, from 1 to at most 1,000, with no gaps. So events may arrive in
  any order, and it's safe to send them twice.
- `ms` is the time in whole milliseconds, from any earlier starting point.
- `text` may have up to 256 bytes, and `path` and `title` from 1 to 512. It's fine to send a search
  at each keystroke.
- `return` says that the reader quickly left the page that they had just clicked. The site decides
  what's quick. A click with no return counts as satisfying the reader. It's fine to send a double
  click as two clicks, or to repeat the search before the return.

## Reading reports

Connect, send one line, and read until the connection closes. The line is `all`, or one of
`summary`, `synonyms`, `doubtful`, `titles`, `unanswered`, `detours` and `spellings`. `status` says
how many events are kept, how many the server dropped, and why.

## Looking up a phrase

`lookup PHRASE` is a report on the same visits as the others, but isn't in `all`. The phrase is
tidied as a search is, which ignores case and punctuation. It's matched whole, endings and all. So
`lookup bill` may give:

    # What readers did with this phrase
    23 visits: 5 answered, 18 failed
    visits  what they did
         7  searched invoice
         5  searched dark mode
         5  stayed on /billing

An answered search gives the page that the reader stayed on, and a failed one gives their next
finished search. The ten commonest rows are shown. Each needs the minimum of visits, and a visit may
be in several or in none, so they needn't add up to the total. If the total itself is under the
minimum, the reply is "Nothing yet." With no word to look up, it starts with `error:`.

## Judging pairs

The writer can give a verdict on any pair of phrases, whether or not a report lists it. She sends
one of these lines to the reports port:

| Line | Meaning |
|-|-|
| `accept bill = invoice` | Readers who say the left mean the right |
| `reject slack = teams` | These are different subjects |
| `ignore edit = update` | Just stop showing it |
| `forget bill = invoice` | Withdraw that verdict |

Each side is tidied as a search is, and a line may have 1,024 bytes. The reply is `ok`, once it's
saved. It starts with `error:`, and nothing changes, if there isn't exactly one `=`, a side is
empty, the sides are equal, there's nothing to forget, or it would make more than 10,000 verdicts.
If the disk fails, the error says that the line may not have been saved, so send it again.

A verdict covers longer phrases too, whatever the words' endings, so "key = token" covers "api keys"
and then "api token". Any verdict hides the rows of `synonyms` and `doubtful` that it covers.
`accept` also keeps two such searches in one quest, and `reject` parts them. Every report follows at
once, for old visits too.

`verdicts` lists each as the line that would give it, sorted by left side and then right. `export`
gives the accepted pairs for a search engine, in the same order, with a line for each left side:

    \#channel => #channel, room
    bill => bill, invoice, statement

A line that starts with `#` gets a backslash, or the engine would skip it. Neither reply has a
heading or is in `all`, and either may be empty.

## Speed and memory

The server keeps up to two million events. slow/full_store.py fills it in two ways, and on a noisy
machine with four cores it measured these:

| Two million events | A report | A lookup | Memory |
|-|-|-|-|
| Ordinary searches | 5 to 6 seconds | 3 seconds | 230 MB |
| Every text unique, and at its longest | 2 to 3 minutes | 45 seconds | 10 GB |

Long phrases of very short words took three to four times as long again, in a smaller sample. A
lookup reads every visit, since other readers' searches show which are half-typed. 10,000 verdicts
made the ordinary report up to a fifth slower. Reading them takes about 10 ms however few events
there are, or 0.3 seconds if each is at its longest. A report that runs out of memory loses its
connection, and the server carries on.

## Limits

The analysis assumes that the manual is in English.

**A half-typed search can be listed as a failure or a typo.** One that fails can also split a quest,
and lose a synonym.
- It fails if nothing shows that it goes on. So it is with "del user" if the visit has no "delete
  user", "download invo" if nobody finishes that phrase, and "kic" if it's erased for another word.
- "dn" can fail beside "dns", which looks like its plural. So can a mistyped start, such as "vpi"
  when it's erased for "api key", or "pasw" if the reader stops at "passw".
- Typing a new word before erasing the old one can make a failure, such as "deleteremove user", or
  lose the synonym.
- "add auser", between "add user" and "add a user", is listed as a typo. A one-letter word that's
  typed in front has no start to show that it's half-typed.

**A report can quote an unfinished or garbled phrase.**
- "pric" is quoted as it is if it led to "Pricing", as "bill" is beside "Billing". So is "zeb"
  beside "feed zebra", if it led to an answer and no search or title begins with it.
- A title completes a word only as other readers typed it. If hardly anyone finishes "add mem", it's
  taken as it stands, so it can be quoted, or fail. And "audit log" is taken for "audit login" if
  that's a quarter as common, and the reader stays on "Login history".
- The warning emoji (U+26A0 U+FE0F) leaves an invisible word in a phrase. A lookup without it misses
  that phrase, and it can be a cluster's blank topic.

**A real failure can be missing from the reports.**
- Some finished searches look half-typed. "reply to" never fails, since it seems to trail off, and
  nor does "cost" just before "custom domain". "tax" doesn't if a title has "Taxes" and nothing
  shows that "tax" ends there. Nor does "add tag" if the reader erases only the "g" to type "add
  task", where typing afresh could give a synonym.
- "pay" isn't seen to be in the title "Payments", or "menu" in "Menus", so either can be taken as
  half-typed there.
- Some different searches look like a spelling fix, as "sso setup" and then "ssl setup" do. Only the
  last spelling can fail, so "dark mode" and then "darkmode" lists only the second.
- One shared word can hide a missing page. If readers go from "export invoices" to "export
  contacts", that page is taken to answer both, until the writer rejects the pair.

**A synonym can be wrong, or missing.**
- Readers who go from "slack" to "teams" in two different phrases can't be told from readers who
  reword, so that can be suggested. So can opposites such as "pause" and "resume", unless
  src/words.stet lists both, or one is the other with "un", "de" or "dis" in front.
- A typo that takes two tries can yield one. In "dolote user", "delote user", "delete user", the
  first search fails. So can a typo at the start of words that are also joined and moved, as in "lgo
  in sso" and then "sso login".
- Only a few verbs, such as "sign", keep the "in" or "on" after them. So "check in" is shown as
  "check".
- A doubtful rewording, such as "bill" and then "invoice", makes no synonym. It's left for the
  writer to judge, in `doubtful`. That also lists changes of subject that many readers make alike.

**A cluster can have an odd topic, or an unrelated page.**
- The small words that don't name a cluster are a fixed list of common ones, in src/words.stet. A
  rarer one, such as "amid", can still be a topic.
- "Went on to" crosses a long silence, so its page may have answered a new need.

**A verdict can cover less than the writer meant.**
- It knows only the endings "s", "es", "ing" and "ed". So "pay = charge" covers "paying", but not
  "paid" or "payment". It misses even those on some words, as in "menus", "ids" and "aliases".
- Only a connection's first line is read, and the reply can still be `ok`. So send each verdict on a
  connection of its own.

**Lost events can mislead.**
- No event ends a visit, so one whose last events are lost looks as if the reader stopped there. A
  last click that the server drops, because it's malformed or the store is full, makes a failure.
- A burst of several megabytes can overflow the system's buffer for the socket. `status` can't count
  the datagrams that are lost there, so a site that sends a backlog should pace it.
- A quick return from a half-typed search counts against no title if a gap comes before any search
  is finished. The lost events may have led back to that page.
- A lookup can quote a typo as the next search, if a gap hides the search that fixed it.

## What's proved, and what's tested

`stet prove` proves the claims, and `stet test --scripts` runs the tests.

The proofs are about what the program does with its judgments, and **the judgments are only
tested.** Those are how text is tidied, what counts as a typo, a stem, a filler, a verb, an opposite
or an unfinished search, which phrase a title completes a search into, and which pages a reader
stayed on or came back from. So it isn't proved that two different subjects are seen to differ, or
that a half-typed search is seen to be one. Given the judgments, these are proved:

- **A half-typed search never fails,** and nor does a typo that the reader went straight on to fix.
  Any other search does, unless its phrase is answered, or followed by a gap, in that visit.
- **Each search is in exactly one quest,** and the summary counts it once. No quest goes past an
  answer, a gap or a long silence. Nor does one go past a change of subject between finished
  searches, unless a gap leaves the new search in doubt.
- **Each row and example of a report counts at least the minimum of separate visits.** Each of those
  made the searches that it quotes, as typed or as completed into what another reader typed. None of
  those is half-typed, and any that's shown as a failure did fail.
- **A synonym is a swap that readers made within one quest,** on their way to its page. It's never a
  change of subject or a spelling fix, and each side is an unbroken run of words from its search.
  No doubtful pair is a spelling fix either.
- **An event that comes twice changes nothing.** A search that a gap follows has no answer and
  doesn't fail, and its quest gives no synonym, unanswered question or misleading title.
- **Giving or forgetting a verdict changes exactly that pair,** and only the reports port can do it.
  The reply is `ok` only after the store reports a save. The export is made from exactly the
  accepted pairs.
- **A lookup counts exactly the visits that it describes,** once each, and shows no row or total
  under the minimum. It changes nothing, and reads no verdict.

That a saved event is never rewritten is checked on every write.

Everything else is only tested, much of it on generated visits or against a plain model. That
includes:
- That a finding which should be reported is, since empty reports would satisfy the proofs.
- Each report's further conditions, such as that other visits bear a synonym out, and its order,
  topics, "went on to" pages, totals of clicks and clusters, and layout.
- Which phrases a verdict covers, which rows it hides, and that forgetting it leaves no trace.
- That editing a word in place gives the same synonyms as typing afresh.
- Reading commands, and handing each report its minimum and every quiet visit, in order however its
  datagrams arrived.
- Expiry, and recovery from crashes and a full disk, so that a saved verdict is still there.
