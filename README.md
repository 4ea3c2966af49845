# Repairs That Held

This program helps a truck mechanic to choose a repair. You type a truck's symptoms and fault codes, and it searches the workshop's past jobs for the repairs that were tried, and ranks them by whether the fault stayed away. It runs in a terminal, and changes no files.

## An example
The workshop's job history is a CSV file. This one is sample/example.csv:

    job,date,truck,make,model,odometer,symptoms,codes,repairs
    J1,2026-01-05,T1,Volvo,FH,100000,loses power,P0299,fuel filter
    J2,2026-01-09,T1,,,101500,still losing power,,boost hose
    ,2026-03-02,T1,,,115000,,,
    J3,2026-02-10,T2,DAF,XF,50000,low power; black smoke,,turbo; boost hose
    ,2026-03-01,T2,,,54000,,,

Build the program, and start it on that file:

    stet build
    tmp/main sample/example.csv

Type `losing power`, and it shows this list:

    Repair              Held  Failed  Undecided  Attempts
    boost hose             1       0          0         1
    boost hose + turbo     0       0          1         1
    fuel filter            0       1          0         1

- The hose **held**, because T1 then went at least the chosen distance without the fault. That distance is 10,000 km unless you change it.
- The filter **failed**, because the fault came back first, after 1,500 km.
- The hose and turbo on T2 are **undecided**, because it has only been seen 4,000 km further on. Parts that were replaced at one visit are one repair, and never get separate credit.

Press Enter to go to the list, and Enter again to open a repair. That shows its *episodes*, each of which is one truck's run of visits for the fault. It also names the parts that were only ever replaced alongside something else. Press `q` to quit.

## Using it on your own history
Export your jobs as CSV in UTF-8, with a header like the example's. The rows can be in any order. The `job` column is optional, and so is an `engine` column. Others are ignored, though no two may have the same name.

Put semicolons between complaints, between repairs, and between a maker's own codes. A cell that says none, nil, n/a or NULL is empty. Include services and bare odometer readings, since they show how far a truck has gone. If a row can't be read, or an odometer runs backward, the program lists the lines to mend and doesn't start.

These commands show the options on a larger, invented workshop. They set the distance and its unit, count only one period's repairs, and teach the program the workshop's own words.

    tmp/main sample/jobs.csv --distance 6000 --miles
    tmp/main sample/jobs.csv --from 2025-01-01 --to 2025-12-31
    tmp/main sample/jobs.csv --glossary sample/glossary.txt

| Where | Keys |
|-|-|
| Search box | Commas narrow the search, and `or` gives another wording. Tab takes the suggestion, and Enter goes to the list. |
| List | Up and Down move, Enter or Right opens a repair, `/` searches and `q` quits. |
| | `v` picks the truck in the bay, by its name or model. `w` then widens from the same model and engine to the same engine, and then the same make. |
| | `+` (or `=`) and `-` change the distance, and `d` lets you type one. |
| An open repair | The arrows and page keys scroll, Esc goes back, `/` searches and `q` quits. |

## What's proved
These rules hold for any history, once its text, the glossary and the search have been read as symptoms, codes and parts. **That reading is only tested,** so a misread word can still give a wrong verdict. One wording is another *in more or less detail* if either has all of the other's words.

- **A repair has failed if the fault came back within the distance.** That's if a visit had what you typed, or one of the fault's codes, in more or less detail, though at a visit with codes a symptom with no number isn't a code in less detail. A repair that hasn't failed has held if the truck was seen at least the distance further on, and is otherwise undecided.
- **Little else can fail a repair.** The only other thing that can is a visit within the distance that has no codes, and has a symptom that the episode had beside a code, or a rewording of one. Which codes are the fault's is proved too.
- **Every attempt is counted once.** Each visit that matches the search is in exactly one episode. An episode is listed exactly when it has every term of the search, is on a similar truck, and is in the period. Each repair has one row, which counts the period's visits in those episodes that had exactly its parts, and its held, failed and undecided add up to its attempts.
- **The best record comes first.** The rows are in order of held / (held + failed + 2), to six decimal places, so one lucky cure doesn't outrank nine out of ten. A repair is never below one that held no more often and failed more often.
- **A period counts no repair that was made outside it,** and the rules for verdicts hold whatever it is. One that covers the whole history gives the same list as none.
- **Joining rows into visits loses no symptom, code or part,** and no visit spans more than 200. A job's parts join the earlier visits with its job number, unless that would pass the 200 or a repeated complaint. A complaint that's repeated after the truck has moved never joins the visit that it repeats.
- **A glossary's fault line gives the same list whichever entry is typed by itself,** and then no repair has held if any of the line's entries came back within the distance.
- **The list is never left over** from another search, truck, distance or period. Opening a repair gathers just the episodes of its attempts, and names each of its parts that has no row of its own.

## What's only tested
- Reading the history, the glossary, the options and the search is only tested, and so is refusing bad ones. That includes word endings, phrases, the names of parts, remarks and the forms of a code.
- It's only tested that each row is added to its truck just once, with its own date and reading, and that the order of the rows changes no tally. Some of the finer cases of joining rows are only tested too.
- It's only tested that a symptom from beside a code does count as a return at a visit with no codes.
- It's only tested that routine work and an empty glossary change no tally.
- Picking a truck is only tested, and so is all that the screens draw.

The tests also compare the tallies with those of a separate, plain version, on generated histories. Nothing proves that the program never panics. Indexes and arithmetic that the compiler can't show to be safe are checked as it runs, and so is the rule that it reads only the files that you name.

## Finer rules
NOTES.md has the rules that aren't given here.

### The same fault
Words are compared without the endings -s, -ed, -ing, -ion and -y. All forms of "low", "lack" and "reduce" count as "lose", so "lacked power" is a return of `losing power`.

A symptom is always a return if it's one of your wordings, in more or less detail. Resembling an earlier complaint that matched them isn't enough. So for `black smoke`, "smoke" is a return, but "white smoke" isn't, even after "smoke". Semicolons, commas and line breaks keep complaints apart.

If a visit in the episode shows the fault only by a symptom, its codes become the fault's, and are always a return too. If it shows the fault only by a code, its symptoms become the fault's, unless one of them is what you typed, in more or less detail.

A symptom that's the fault's only in that way isn't a return at a visit that has codes, none of them the fault's. So for `P0299`, a "check engine light" that comes back with P20EE is another fault, but the same light with no codes is a return. The same goes for a lamp that a maker's code names, as in "E12 warning light", unless you typed the lamp too.

### Codes and remarks
A *standard code* is the likes of P0299, SPN 102 or SPN 102 FMI 18. These are all the same code: "SPN 102 FMI 18", "SPN102FMI18", "SPN 102/18" and "SPN 102, Intake Manifold #1 Pressure, FMI 18". After a slash, only 0 to 31 is an FMI.

A *piece* of a cell is what lies between its commas, semicolons or line breaks. These remarks are ignored:
- **A count in the codes column** is "OC", "count" or "occurrences" with its number, or the likes of "x3" and "3x", whatever separates it from its code.
- **A piece of the codes column that says there were no codes** is "OK", or starts with "0", "no" or "none" and has only these other words: code, fault, DTC, error, active, stored, logged, found, present, other. Case, punctuation and plurals don't matter.
- **What shares a piece with a standard code** in a complaint or a search is ignored if, filler aside, it has only these words, with any ending: fault, code, DTC, error, active, stored, logged, intermittent, light, lamp. So "P0299 light on" is just the code, but "check engine light P0299" is the code and a symptom.

### Periods
Either of `--from` and `--to` may be given alone, and both days are included. The program exits with 2 if a date can't be read or doesn't exist, or if `--from` is after `--to`. The screen shows the period under the distance.

A repair is made on the day that its last part is fitted, so a set that was begun in December and finished in January counts once, in January. Verdicts still come from the whole history, so December's repair has failed if the fault came back in January. An opened repair shows its episodes whole, and marks the attempts outside the period "Not counted".

### The glossary
A glossary is UTF-8 text. With this one, which is sample/glossary.txt, `sluggish` finds all the lost power:

    # The sample workshop's own words
    fault: loses power; no power; sluggish
    fault: overheats; runs hot
    phrase: power steering; no power loss
    part: turbocharger; turbo; turbo assy
    part: boost hose; charge air hose
    routine: road test; no fault found; annual inspection

Each line has a keyword, in any case, a colon, and entries between semicolons. Keywords may be used again. Blank lines, empty entries and lines that start with # are skipped.

- **A fault line's entries are one symptom.** A wording that has all of an entry's words also stands for the line's others, so `sluggish on hills` also means `no power on hills`. The screen names what was added, after "Also". If several entries fit, only the one with the most words is swapped, the earliest on a tie, and only once. Two symptoms in the history repeat each other if a search for either would find the other.
- **A phrase is read as one word** in the history, the search and the fault lines, so "power steering fluid low" isn't lost power. Its words have to be in that order, with only spaces or hyphens between, ignoring only case, accents and apostrophes. If two overlap, the one that starts first wins, and then the longer.
- **A part line's entries are whole names for one part,** which is shown as the first, and counts once at a visit.
- **Routine work isn't a repair.** A complaint on its row still counts, and an opened repair names the work after "Routine".

If the glossary can't be read or has bad lines, the program says why and doesn't start. A line is bad if it has any of these:
- an unknown keyword, or no entries;
- a fault entry that a search wouldn't read as just one symptom, or that's only "no" or "low";
- a phrase that isn't two or more words, or a standard code in a fault or a phrase;
- a fault entry with the same words as one on an earlier fault line, or a part or routine name that an earlier line has.

## Limits
### Searching
- **"And" and "or" separate a search, even in a suggestion,** so `brakes squeal front and rear` takes "rear light out" for a return. Leave the word out.
- **Tab replaces only what follows the last separator,** so it widens `SPN 102, FMI 18` to any FMI. Type the code without its comma.
- **An episode only starts at a visit that matches the search.** For `losing power`, a repair for P0299 alone isn't counted if it came earlier, or at a return beyond the distance. Type `losing power or P0299`.
- **`light` doesn't find "P0299 light on",** which is read as just the code. Search for the code.

### Complaints
- **A sentence is one symptom,** so `air leak` finds "coolant leak and low air pressure", and "low power and brakes squeal" isn't a return of `losing power on hills`. For `P0299`, a "lamp" beside it can grow through "lamp and brakes squeal" until "brakes squeal" is a return. Put semicolons between complaints.
- **A comma cuts "oil pressure, high" in two,** which makes it a return of `low oil pressure`. Write "high oil pressure".
- **Words have no order or number,** so the blink codes 3-1 and 1-3 are one fault. Write them as B31 and B13.
- **Different words can share a root,** as "pulls" and "pulses" do. Record one of them by another word, such as "judders".
- **A single letter takes the number after it,** as in the maker's code "A 12". So "a 1500 rpm vibration" isn't a return of `1500 rpm vibration`. Leave out the "a".
- **Negation isn't understood,** so "road test: no smoke" fails a repair for `smoke`. Keep such remarks in a column of their own.

### Codes
- **A code beside two complaints counts as the fault's.** After "loses power; ABS light on" with C0035, `losing power` takes the next C0035 for a return. Open the repair to see what failed it.
- **Other remarks are read as symptoms or codes,** as "cleared" and the 559 in "P0299, 559" are, so two visits that share one may be taken for the same fault. Keep them in a column of their own.
- **A sentence with a digit in the codes column is one code,** which a glossary's fault lines don't reword. Put complaints under symptoms.
- **A maker's code with another description is another code, unless it was typed.** To make "E12 underboost" a return of "E12 boost low", type `E12`.
- **A maker's code that stands alone takes the FMI after it,** so "SPN 102; E12, FMI 3" is SPN 102 and E12 FMI 3. Write each FMI straight after its own code.
- **A code in less detail widens the fault.** For `SPN 102 FMI 18`, after that code and then a plain "SPN 102", "SPN 102 FMI 3" is a return. Record codes in full.

### Jobs and visits
- **A column headed "job no" is ignored, and job numbers ignore case only in A to Z,** so a job's parts may be judged apart. Head the column `job`, and write each number one way.
- **A visit's last reading is at most 200 beyond its first,** in the history's own unit, so parts on both sides of a longer road test are judged apart. Put them on one row.
- **A complaint that's repeated on the same job at a new reading is a return,** so write it only on the job's first row. One on the day and at the reading where a road test ended joins that visit, unless the next limit applies. Give a real return a later reading.
- **If the truck hasn't moved, a return needs another day and a job number that the visit doesn't have.** Give "won't start" a week later a new number, and write it on that job's first day.
- **A repair on the same job joins it unless a symptom or code is repeated,** even if its own complaint is the same fault in other words, such as P0299 after "loses power". Give a return a new job number, or repeat the first complaint.

### Glossaries
- **A phrase hides its own words and its plural.** With `phrase: air leak`, `leak` doesn't find "air leak", and `air leak` doesn't find "air leaks". Type the whole phrase, and list both forms on a phrase line and on a fault line.
- **A comment after an entry becomes part of it, and lines that end in CR alone are read as one.** Give a comment a line of its own, and save the file with LF or CRLF.
- **Routine work can't share the credit,** so a filter that was fitted with a routine oil service gets the whole cure. List nothing there that could cure a fault.

### Speed
A history of 200,000 jobs loads in about 1.5 seconds, and takes about 430 MB when a search matches all of it. A glossary of 500 lines adds up to a half to that time. **Opening a repair is slow if parts have tens of thousands of names.** Name each part one way, without its serial number, or narrow the search first.
