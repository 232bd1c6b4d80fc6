# Reviews

## 2027-01-09, at 78fc499

I ran the built server with the default minimum of five, and `--quiet 0s`. Each case below is on a
fresh server, and readers stay on the pages that they click.

### Bugs, worst first

**1. A title rewrites a finished word, so reports quote phrases that nobody used.** NOTES.md has a
title complete only a half-typed word, and rule 4 shows a phrase only once enough visits used it.

- Five visits search "remove app" and "delete app", and click "Deleting applications". They typed
  "app" both times, so `synonyms` should have remove = delete, as it does if the title is "Deleting
  apps". It's empty, and "remove app (5)" is under "Questions with no answer". A search at each key
  gives the same.
- Five visits search "app permissions" and "permissions for app", and click "Approving access". One
  does the same with "app limits" and "limits for app". No word was swapped, so there should be no
  synonym. The server suggests app = approving.
- Five visits search "audit log" and click "Login history". Five search "audit trail" first, and
  then do the same. Five only search "audit log". `lookup audit log` should give "15 visits: 10
  answered, 5 failed". It says "Nothing yet.", and the five failures count as half-typed. `lookup
  audit login` has 10 visits, and `detours` says "found with audit login (5)".

**2. A finished search that was answered is treated as half-typed, if a longer text starts with
it.** A lookup then names the wrong next search, and synonyms are lost. The ticket asks for "the
next finished search", and in NOTES.md only a search "with no answer" is half-typed for being the
start of another in its visit.

- Five visits search "bill" and "invoice", click "Your invoices", and then search "dark mode" and
  "invoice pdf". `lookup bill` should have "5  searched invoice". It has "5  searched dark mode".
- Five visits search "download" and "export", click "Exporting your data", and search "dark mode".
  `lookup download` should have "5  searched export", and `doubtful` should have the pair, as both
  do if the title is "Export your data". The lookup has "5  searched dark mode", and `doubtful` is
  empty. "vat", "tax" and the title "Taxes" go the same way.
- Five visits search "remove user" and "delete user", and click "Delete a user". Ten minutes later
  they search "delete user group". `synonyms` should have remove = delete, as it does if the late
  search is "dark mode". It's empty. So it is if there's no late search, but they type "delete
  userr" and erase the last key before they click.

**3. A verdict misses some regular endings.** README.md says that it covers "s", "es", "ing" and
"ed". Five visits search "menus" and "widget", and click "Widget". `ignore menu = widget` should
hide that row of `doubtful`, as `ignore key = widget` does for "keys". The reply is `ok`, and the
row stays. So it does for sku and skus, id and ids, ad and ads, alias and aliases, embed and
embedding, and use and using.

**4. A half-typed word fails if all that it lacks is a final "s" that's no plural.** Five visits
type "dns" and click "DNS records", and five stop at "dn". By rule 1 "dn" is half-typed, since a
title and a search go on from it. "dn (5)" is under "Questions with no answer". So is "alia (5)",
beside "alias" and "Email alias".

### Gaps for the owner to decide

README.md or NOTES.md allows each of these. I tried them, and each could mislead the writer.

- **A change of subject can make a synonym,** which SPEC.md rules out. Five visits go from "slack
  alerts" to "teams alerts", and one from "slack login" to "teams login": slack = teams. That way
  pause = resume is suggested too, and dolote = delete after a typo that took two tries.
- **Half-typed searches can fail,** which SPEC.md rules out too. "download invo", "del user" and an
  erased "kic" were listed as questions with no answer. So were "vpi" and "zwo", where readers hit a
  wrong first key, noticed two keys on, and began "api key" or "two factor login" again.
- **Real failures can vanish.** Fifty visits fail with "bill", and one other clicks "Billing". Then
  all fifty count as half-typed, and `lookup bill` says "Nothing yet." Nor can "reply to" or "plan
  a" ever fail, since they seem to trail off. Nor "sso", if "sso okta" follows it.
- **Different words can pass for a typo.** "sso setup" and "ssl setup" are listed as a spelling fix,
  and so are "export contracts" and "export contacts". The first of each doesn't count as failed.
- **Lost events can mislead.** If a visit's last event is lost, a lost click makes a failure, and a
  lost return makes an answer. After "bill", "invoce", "i" and a gap, a lookup quotes "invoce".
- **"Went on to" crosses a long silence,** as doubtful pairs and lookups don't. "dark mode", ten
  silent minutes, and an answered "invoice" give "dark mode (9)  /invoices (9)". No rule covers it.

README.md's limits also say that "pric" is quoted if it led to "Pricing", and "bill" beside
"Billing". Searched alone, neither was.

### What held

- The ticket's first case, and malformed events and commands at their limits. `status` quoted no
  reader. A verdict whose connection closed before the end of its line wasn't saved.
- 414,000 random events with mixed scripts, combining marks, gaps and silences, at a minimum of one.
  Nothing panicked. The reports were the same with the events shuffled and some repeated, and after
  giving and forgetting 250 verdicts.
- Reports, a lookup and a verdict at once. A kill while three writers gave verdicts lost none of the
  4,997 that were answered `ok`. A shutdown during a report let it finish.
- Data reached through a link, a second server on the same data (exit 3), and each saved file cut in
  half (exit 4 for the log, and nothing lost for the others).
- Visits of 1,000 events, with long or nearly equal phrases. The slowest took under a second each. I
  didn't fill the store, or try expiry or a full disk.
