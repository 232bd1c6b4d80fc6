# Reviews

## 2027-01-09, at 78fc499

I ran the built server with the default minimum of five, and `--quiet 0s`. Each case below is on a
fresh server, and readers stay on the pages that they click.

### Bugs, worst first

**1. A title rewrites a finished word, so reports quote phrases that nobody used.** NOTES.md has a
title complete only a half-typed word, and rule 4 shows a phrase only once enough visits used it.

- Five visits search "remove app" and "delete app", and click "Deleting applications". They typed
  "app" both times, so `synonyms` should have remove = delete, as it does if the title is "Deleting
  apps". It's empty, and "remove app (5)" is under "Questions with no answer". A search at each key
  gives the same.
- Five visits search "app permissions" and "permissions for app", and click "Approving access". One
  does the same with "app limits" and "limits for app". No word was swapped, so there should be no
  synonym. The server suggests app = approving.
- Five visits search "audit log" and click "Login history". Five search "audit trail" first, and
  then do the same. Five only search "audit log". `lookup audit log` should give "15 visits: 10
  answered, 5 failed". It says "Nothing yet.", and the five failures count as half-typed. `lookup
  audit login` has 10 visits, and `detours` says "found with audit login (5)".

**2. A finished search that was answered is treated as half-typed, if a longer text starts with
it.** A lookup then names the wrong next search, and synonyms are lost. The ticket asks for "the
next finished search", and in NOTES.md only a search "with no answer" is half-typed for being the
start of another in its visit.

- Five visits search "bill" and "invoice", click "Your invoices", and then search "dark mode" and
  "invoice pdf". `lookup bill` should have "5  searched invoice". It has "5  searched dark mode".
- Five visits search "download" and "export", click "Exporting your data", and search "dark mode".
  `lookup download` should have "5  searched export", and `doubtful` should have the pair, as both
  do if the title is "Export your data". The lookup has "5  searched dark mode", and `doubtful` is
  empty. "vat", "tax" and the title "Taxes" go the same way.
- Five visits search "remove user" and "delete user", and click "Delete a user". Ten minutes later
  they search "delete user group". `synonyms` should have remove = delete, as it does if the late
  search is "dark mode". It's empty. So it is if there's no late search, but they type "delete
  userr" and erase the last key before they click.

**3. A verdict misses some regular endings.** README.md says that it covers "s", "es", "ing" and
"ed". Five visits search "menus" and "widget", and click "Widget". `ignore menu = widget` should
hide that row of `doubtful`, as `ignore key = widget` does for "keys". The reply is `ok`, and the
row stays. So it does for sku and skus, id and ids, ad and ads, alias and aliases, embed and
embedding, and use and using.

**4. A half-typed word fails if all that it lacks is a final "s" that's no plural.** Five visits
type "dns" and click "DNS records", and five stop at "dn". By rule 1 "dn" is half-typed, since a
title and a search go on from it. "dn (5)" is under "Questions with no answer". So is "alia (5)",
beside "alias" and "Email alias".

### Gaps for the owner to decide

README.md or NOTES.md allows each of these. I tried them, and each could mislead the writer.

- **A change of subject can make a synonym,** which SPEC.md rules out. Five visits go from "slack
  alerts" to "teams alerts", and one from "slack login" to "teams login": slack = teams. That way
  pause = resume is suggested too, and dolote = delete after a typo that took two tries.
- **Half-typed searches can fail,** which SPEC.md rules out too. "download invo", "del user" and an
  erased "kic" were listed as questions with no answer. So were "vpi" and "zwo", where readers hit a
  wrong first key, noticed two keys on, and began "api key" or "two factor login" again.
- **Real failures can vanish.** Fifty visits fail with "bill", and one other clicks "Billing". Then
  all fifty count as half-typed, and `lookup bill` says "Nothing yet." Nor can "reply to" or "plan
  a" ever fail, since they seem to trail off. Nor "sso", if "sso okta" follows it.
- **Different words can pass for a typo.** "sso setup" and "ssl setup" are listed as a spelling fix,
  and so are "export contracts" and "export contacts". The first of each doesn't count as failed.
- **Lost events can mislead.** If a visit's last event is lost, a lost click makes a failure, and a
  lost return makes an answer. After "bill", "invoce", "i" and a gap, a lookup quotes "invoce".
- **"Went on to" crosses a long silence,** as doubtful pairs and lookups don't. "dark mode", ten
  silent minutes, and an answered "invoice" give "dark mode (9)  /invoices (9)". No rule covers it.

README.md's limits also say that "pric" is quoted if it led to "Pricing", and "bill" beside
"Billing". Searched alone, neither was.

### What held

- The ticket's first case, and malformed events and commands at their limits. `status` quoted no
  reader. A verdict whose connection closed before the end of its line wasn't saved.
- 414,000 random events with mixed scripts, combining marks, gaps and silences, at a minimum of one.
  Nothing panicked. The reports were the same with the events shuffled and some repeated, and after
  giving and forgetting 250 verdicts.
- Reports, a lookup and a verdict at once. A kill while three writers gave verdicts lost none of the
  4,997 that were answered `ok`. A shutdown during a report let it finish.
- Data reached through a link, a second server on the same data (exit 3), and each saved file cut in
  half (exit 4 for the log, and nothing lost for the others).
- Visits of 1,000 events, with long or nearly equal phrases. The slowest took under a second each. I
  didn't fill the store, or try expiry or a full disk.

## 2027-01-09, at 1ac212d

A second look at the same code, where the review above didn't go. Its four bugs are still open, and
aren't repeated. The server was set up as above.

### Bugs, worst first

**5. A suggested synonym drops its small words, so it quotes a phrase that nobody used.** Rule 4
rules that out, and these rows are what the writer accepts and exports.

- Five visits search "dnd schedule" and "do not disturb schedule", and click "Quiet hours". One does
  the same with "dnd status" and "do not disturb status". The row should be dnd = do not disturb.
  It's dnd = disturb.
- `accept dnd = do not disturb` is the right verdict, and should hide that row. The reply is `ok`,
  and the row stays. Accepting the row as it's shown hides it, and exports "dnd => dnd, disturb".
- In the same way, "sso" and "single sign on" give sso = single sign, "sign in" and "login" give
  sign = login, and "turn on" and "enable" give turn = enable.

**6. Unrelated questions are clustered under a word that's no topic, such as "up".** The clusters
should show which pages need writing. Five visits each give up on "set up okta", "set up webhooks",
"sign up form" and "back up database", and six on "okta groups".

- The first cluster should be okta, with 11 visits, as it is if they type "setup", "signup" and
  "backup". It's "up", with 20 visits and four subjects. Okta comes last, with 6.
- "using okta" and "using webhooks" go under "using", "e-mail alias" and "e-signature" under "e",
  and "invoice isn't loading" and "sync isn't working" under "isnt".

**7. Typing the new word before erasing the old one loses the synonym.** By rule 7, an edit in place
gives the same synonyms as typing afresh. Five visits type "remove user", edit it into "delete user"
with a search at each key, and click "Delete a user". Typed afresh, that gives remove = delete. Both
edits below give no synonym.

- They type " delete" after "remove", and then backspace over "remove". `lookup remove user` says
  "Nothing yet.", and `doubtful` has remove delete user = delete user.
- They type "delete" in front of "remove", and then erase "remove" with the Delete key. The reports
  list "deleteremove user" as a failed phrase, against rule 1, and `lookup remove user` gives it as
  the next search.

**8. One extra letter at the end of a word hides the corrected search.** Five visits search "remove
user", "deletee user" and "delete user", and click "Delete a user". There should be the synonym
remove = delete, a spelling fix, and "5  searched delete user" in `lookup remove user`. All three
are there if the typo is "dellete". With "deletee", none is. So too "adding users", "add users" and
a click on "Add users" give a lookup with no row. This is like bug 2, but here no longer text starts
with the answered search.

**9. Some emoji leave an invisible word in a phrase.** Five visits each give up on "⚠️ payment
declined" and "⚠️ sync stuck", as pasted from a warning. The sign is U+26A0 U+FE0F. It should be
tidied away, as "🔥" is. `lookup payment declined` says "Nothing yet.", and the two questions
form one cluster whose topic is blank. `accept ⚠️ = warning` is answered `ok`, though that side
has no word, and exports a line with a blank left side.

### Gaps for the owner to decide

README.md or NOTES.md allows each of these. I tried them, and each could mislead the writer.

- **One shared word can hide a missing page.** Nine visits fail with "export invoices", and go on to
  "export contacts" and its page. That page is said to have answered "export invoices", which isn't
  under "Questions with no answer". So it is with "set up okta" and then "set up webhooks".
- **A double click turns a misleading title into an answer.** "api key", two clicks on "Key
  concepts" and one return give "stayed on /concepts", and nothing in `titles`. So it is if the site
  repeats the search just before it sends the return.
- **Events that the server drops itself make failures.** The store filled between five searches for
  "payroll" and their clicks, and "payroll (5)" had no answer. So it is if a visit's last click has
  an empty title. And while the store is full, no report says that new visits are being left out.
- **A second try at the spelling renames the question.** Five visits give up after "dark mode" and
  "darkmode". Only "darkmode" is listed, and `lookup dark mode` says "Nothing yet."
- **A whole word can pass for a mistyped start.** "cost" doesn't fail if "custom domain" comes next,
  nor "roles" before "rules engine". Nor does "reset password" if the reader keeps "res" and types
  "restore". That loses the synonym that typing afresh gives, against rule 7.
- **Only the first of several verdict lines is saved.** Piping one server's `verdicts` into another
  is answered `ok`, and one of three arrives.

### What held

- Expiry of 20,000 visits, also with kills on the way, and with memory nearly full. Newer visits and
  verdicts stayed. To age the data, I wrote it with a scratch build that backdated its events.
- A full store, which still took a verdict. With two million events of typed questions, and up to
  1,000 in a visit, a report took 2 to 4 seconds.
- Failing writes, made by a limit on file size, and the data removed or replaced while in use. No
  unsaved verdict was answered `ok`, and the server went on saving once the limit was lifted.
- Reports that ran out of memory while events and verdicts arrived. None of those was lost.
- 170 rewordings, each retyped or edited in up to 15 ways. Erasing the old word first, forwards,
  backwards or all at once, gave the same findings as two whole searches, but for "reset" above.
  Typing over it in overwrite mode often didn't.
- Empty and deeply nested datagrams, odd escapes, options at their limits, and an 8 MB report read
  slowly. I didn't try a disk that was really full.
