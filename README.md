# Repairs That Held

Type a truck's symptoms and fault codes, and see which repairs the workshop has tried for them on similar trucks, ranked by whether the fault stayed away.

    stet build
    tmp/main sample/jobs.csv
    tmp/main sample/jobs.csv --glossary sample/glossary.txt
    tmp/main sample/jobs.csv --distance 6000 --miles
    tmp/main sample/jobs.csv --from 2025-01-01 --to 2025-12-31

The sample is an invented workshop. Type `keeps losing power, P0299`, press Enter to go to the list, and Enter again to open a repair.

- A repair has **held** once the truck has been seen at least the chosen distance further on (10,000 unless you change it), with no report of the fault in between. It has **failed** if the fault came back first. Until then it's **undecided**.
- Parts that were replaced at one visit are one repair, such as `boost hose + turbocharger`. A job's parts stay together across a road test of up to 200, with whatever was done between them, unless a complaint was repeated. Opening a repair shows its episodes, and names the parts in them that were only ever replaced alongside something else.
- Repairs are ranked by held / (held + failed + 2), so one lucky cure doesn't outrank nine out of ten.

## One period at a time
`--from DATE` and `--to DATE` count only the repairs that were made in that period, for every search, truck and distance. Dates are like 2026-03-31, either may be given alone, and both days are included. The screen shows the period under the distance. A date that can't be read or doesn't exist, or a `--from` that's after the `--to`, exits with 2.

- **Verdicts still come from the whole history.** December's repair has failed if the fault came back in January, and a reading in January can show that it held.
- **A repair is made on the day that its last part is fitted,** whenever the complaint was written. So a set that was begun in December and finished in January counts once, whole, in January.
- Opening a repair shows the episodes of the attempts that were counted. Their other attempts are marked "Not counted" if they're outside the period.

## The same fault
**A symptom counts as what you typed only if it is itself one of your wordings, in more or less detail,** and then it's always a return. Resembling an earlier complaint that matched them isn't enough. So for `black smoke`, "smoke" is a return, but "white smoke" isn't, even after "smoke". If you want both, type `smoke`. After "loses power and brakes squeal", "brakes squeal" isn't a return of `losing power`. An opened repair follows the same rule, also in what it says of a later return.

Words are compared without the endings -s, -ed, -ing, -ion and -y. All forms of "low", "lack" and "reduce" count as "lose", so "lacked power" and "power reduction" are returns of `losing power`.

There's a limit. The program doesn't guess where one complaint ends within a sentence, so that stays one symptom, and the words of a search may come from anywhere in it: `air leak` finds "coolant leak and low air pressure". It's also compared as a whole, so "low power and brakes squeal" isn't a return of `losing power on hills`, though "low power" is. **Semicolons keep complaints apart,** as do commas and line breaks.

If a visit in the episode shows the fault only by a symptom, its codes become the fault's, and are always a return too. If it shows the fault only by a code, its symptoms become the fault's. A symptom that's what you typed, in more or less detail, always keeps the visit's other symptoms from becoming the fault's.

**A symptom that's the fault's only because it was written beside one of its codes isn't a return at a visit that has codes, none of them the fault's.** So if you search for `P0299`, a "check engine light" that comes back with P20EE is another fault. It fails nothing, its repair isn't an attempt, and its signs don't become the fault's. The same light with no codes is a return. This goes for every symptom, and for a lamp that a maker's code names, as in "E12 warning light", unless you typed the lamp too.

Codes have a limit too. Where a visit has two complaints and one code, the history can't say whose code it is, so it counts as the fault's. After "loses power; ABS light on" with C0035, a search for `losing power` takes the next C0035 for a return.

## Remarks beside codes
A *standard code* is the likes of P0299, SPN 102 or SPN 102 FMI 18. A *piece* of a cell is what lies between its commas, semicolons or line breaks. These remarks are ignored:

- **In the codes column, a count,** whatever separates it from its code. That's "OC", "count" or "occurrences" with its number, or the likes of "x3" and "3x".
- **In the codes column, a piece that says there were no codes.** It's "OK", or it starts with "0", "no" or "none" and its other words are all among these: code, fault, DTC, error, active, stored, logged, found, present, other. Case, punctuation and plurals don't matter.
- **In a complaint or a search, what's beside a standard code with no separator,** if, filler aside, it has only these words, with any ending: fault, code, DTC, error, active, stored, logged, intermittent, light, lamp. So "P0299 light on" is just the code, but "check engine light P0299" is the code and a symptom.

**Other remarks are still read as symptoms or codes,** though most descriptions that share a piece with a standard code in the codes column are dropped. "No boost" and "cleared" are symptoms, and the 559 in "P0299, 559" is a code, so two visits that share one may be taken for the same fault.

These are all the same code: "SPN 102 FMI 18", "SPN102FMI18", "SPN 102/18" and "SPN 102, Intake Manifold #1 Pressure, FMI 18". After a slash, only 0 to 31 is an FMI. A description with a digit, between an SPN, PID or SID and its FMI, is read as it is without the commas or semicolons. Another standard code, MID, PID or SID in between parts them, and so does a maker's code that stands alone, such as E12.

## The glossary
`--glossary FILE` teaches the program the workshop's own words. It's UTF-8 text, which is only read. With the sample's, `sluggish` finds all the lost power:

    # The sample workshop's own words
    fault: loses power; no power; sluggish
    fault: overheats; runs hot
    phrase: power steering; no power loss
    part: turbocharger; turbo; turbo assy
    part: boost hose; charge air hose
    routine: road test; no fault found; annual inspection

Each line has a keyword, in any case, a colon, and entries between semicolons. Keywords may be used again. Blank lines, empty entries and lines that start with # are skipped.

- **fault:** its entries are one symptom. A wording that has all of an entry's words also stands for the line's others, as if typed with `or`, so `sluggish on hills` also means `no power on hills`. The screen names what was added, after "Also". If several entries fit, only the one with the most words is swapped, the earliest on a tie, and only once. Two symptoms in the history repeat or reword each other if a search for either would find the other.
- **phrase:** each entry is one word, in the history, the search and the fault lines, so "power steering fluid low" isn't lost power. Its words have to be in that order, with only spaces or hyphens between, ignoring only case, accents and apostrophes. If two overlap, the one that starts first wins, and then the longer.
- **part:** its entries are whole names for one part, which is shown as the first, and counts once at a visit.
- **routine:** these aren't repairs, and every tally is as if they hadn't been written. A complaint on that row still counts, and an opened repair names them after "Routine".

If the glossary can't be read or has bad lines, the program says why and doesn't start. These are bad:
- an unknown keyword, or no entries;
- a fault entry that a search wouldn't read as just one symptom, or that's only "no" or "low";
- a phrase that isn't two or more words, or a standard code in a fault or a phrase;
- a fault entry with the same words as one on an earlier fault line, or a part or routine name that an earlier line has.

## Limits
- **A phrase's words can't be found by themselves,** so with the sample's glossary `steering` no longer finds "power steering". Type the whole phrase.
- **Whatever is listed as routine can't share the credit,** so nothing that could cure a fault belongs there. If an oil service is routine, a filter that was fitted with it gets the whole cure.
- **A visit's last reading is at most 200 beyond its first,** in the history's own unit. A row beyond that starts a new visit, whatever its day or job number, so parts on both sides of a longer road test are judged apart. Put them on one row to keep them together.
- **A complaint that's repeated on the same job at a new reading is a return,** so write it only on the job's first row. One on the day and at the reading where a road test ended joins that visit and fails nothing, unless the next limit makes it a return. Give a real return a later reading.
- **If the truck hasn't moved, a return needs another day and a job number that the visit doesn't have.** So give "won't start" a week later a new number, and write it on that job's first day.
- **A repair on the same job joins it unless a symptom or code is repeated,** even if its own complaint is the same fault in other words, such as P0299 after "loses power". Give a return a new job number, or repeat the first complaint. Two symptoms on one of the glossary's fault lines do repeat each other.
- **An episode doesn't reach back before a visit that matches the search.** For `losing power`, an earlier repair for P0299 alone isn't counted. Type `losing power or P0299`.
- **Negation isn't understood,** so "road test: no smoke" fails a repair for `smoke`. Keep such remarks in a column of their own.
- **A sentence with a digit in the codes column is one code,** so complaints belong under symptoms. There, "loses power above 2000 rpm" is a code, which a glossary's fault lines don't reword.
- **A maker's code with another description is another code, unless it was typed.** To make "E12 underboost" a return of "E12 boost low", type `E12`.
- **A symptom beside a code can grow through sentences.** For `P0299`, after "lamp" with P0299 and then "lamp and brakes squeal", a plain "brakes squeal" is a return. Put semicolons between complaints.
- **A code in less detail widens the fault.** For `SPN 102 FMI 18`, after that code and then a plain "SPN 102", "SPN 102 FMI 3" is a return. Record codes in full.
- **A maker's code that stands alone takes the FMI after it,** so "SPN 102; E12, FMI 3" is SPN 102 and E12 FMI 3. Write each FMI straight after its own code.
- **`light` doesn't find "P0299 light on",** which is read as just the code. Search for the code.
- **A single letter takes the number after it,** as in the maker's code "A 12". So "a 1500 rpm vibration" isn't a return of `1500 rpm vibration`. Leave out the "a".

## Keys
| Where | Keys |
|-|-|
| Search box | Commas narrow the search, and `or` gives another wording. Tab takes the suggestion. Enter goes to the list. |
| List | Up and Down move, Enter opens a repair, `/` searches and `q` quits. |
| | `v` picks the truck in the bay, by its name or model. `w` then widens from the same model to the same engine, and then the same make. |
| | `+` and `-` change the distance, and `d` lets you type one. |
| An open repair | The arrows and page keys scroll, and Esc goes back. |

## The job history
It's a CSV file in UTF-8, with a header, and its rows can be in any order. `job` and `engine` are optional, and other columns are ignored, though no two may have the same name.

    job,date,truck,make,model,engine,odometer,symptoms,codes,repairs
    J1,2026-01-05,T1,Volvo,FH,D13,100000,loses power; black smoke,P0299,fuel filter
    J2,2026-01-09,T1,,,,101500,still losing power,,boost hose; hose clamps
    ,2026-03-02,T1,,,,115000,,,

Put semicolons between repairs, and between a maker's own codes. A cell that says none, nil, n/a or NULL is empty. Include services and bare odometer readings, like the last row, since they show how far a truck has gone. If a row can't be read, or an odometer runs backward, the program lists the lines to mend and doesn't start.

## What's proved
These rules hold for any history, once its cells, the glossary and the search have been read as symptoms, codes and parts. **That reading is only tested,** and a misread word can still give a wrong verdict. REVIEWS.md has examples.

The rules use these terms:
- A symptom or code *matches* a wording if it has all of that wording's words.
- One is another *in more or less detail* if either has all of the other's words. But at a visit with codes, a symptom with no number is never one of the fault's codes in less detail.
- *What was typed* includes the wordings that a glossary adds.
- A symptom or code *repeats* or *rewords* another if it's that one in more or less detail. Two symptoms also do if a search for either would find the other through the glossary.
- A visit is *within the distance* if its first reading is no further than that from the repair's last.

**Verdicts**
- An attempt has failed exactly when its episode has a further visit, which is always within the distance. It always fails if a visit within the distance had anything that was typed, or one of the fault's own codes, in more or less detail.
- An attempt that hasn't failed has held if the truck was seen at least the distance further on. Otherwise it's undecided.
- The fault's own codes are exactly these, as of each visit of the episode: a code that matches what was typed, one that's an earlier own code in more or less detail, and all the codes of a visit that has neither but shows the fault by a symptom. Any other code that's stored beside one of the first two kinds isn't the fault's.
- A visit that has codes is in an episode only if it has something that was typed, or one of those codes, in more or less detail. Any other symptom that it shares, such as a lamp or the other half of a sentence, is never enough.
- A visit with no codes may also count for a symptom that the episode had beside a code, or for a rewording of one. No such symptom comes from a visit where any symptom was what was typed, in more or less detail. That such a visit does count is only tested.

**The list**
- Every visit that matches what was typed is in exactly one of its truck's episodes. An episode is listed, once, exactly when it has every term, its truck is similar, and it's in the period. That's when one of its repairs was made in the period, or it had none and one of its visits is dated in it.
- A truck of the same model and engine is always similar. The wider choices add just the trucks with the same known engine, and then those of the same make.
- Each repair that was tried in those episodes, in the period, has one row. Its held, failed and undecided count the visits with exactly its parts whose repair was made in the period, and add up to its attempts. All the rows add up to the visits at which something was done in the period.
- No repair that was made outside the period is counted. The period includes its first and last days. A set has one date, so its earlier parts may have been fitted before the period.
- The rules for verdicts hold whatever the period.
- A period that has the day of every repair, and of every visit without one, gives the very same list and episodes as no period.
- The rows are in order of held / (held + failed + 2), cut to six decimal places, and then of fewer failed, more held and more undecided. A repair is never below one that held no more often and failed more often.
- The list is never left over from another search, truck, distance or period.
- Opening a repair gathers just the episodes of its attempts. It names each of its parts that has no row of its own, and no part that has one.

**Rows and visits**

Here a *job* is a truck's rows with one day, reading and job number. Jobs are added to its visits one at a time, and what each addition does is proved. That every row is added just once, in order, with its own date and reading, is only tested.
- Each row's symptoms, codes and parts can be found together in some visit. Adding a job loses none of them, and the odometer never runs backward.
- A visit's last reading is never more than 200 beyond its first.
- A visit has the date of its first job with a complaint or a repair, if it has one. Its repair has the date of its last job with parts.
- A job joins the latest visit if the truck hasn't moved and the job has no complaint, no job number, one of that visit's job numbers, or its date.
- Within the 200, parts also share a visit across a road test, whatever bare readings lie between. That's if the job is work with no complaint and has the visit's job number or last day, or if the visit was such work and has the job's number.
- A job with a repair joins every earlier visit that has its number, and all that lies between, unless that would pass the 200, or a symptom or code is repeated from one visit to another on the way. Two visits are never joined if the later repeats the earlier.
- A job never joins a visit whose symptom or code it repeats if the truck has moved since, or if that's after the visit's last day under a new job number.
- A job needs a repair, and an earlier visit with its number, to reach back past another visit that had a complaint or a repair. It needs the same to add a complaint to a visit that already has one, once the truck has moved.

**Fault lines**
- A symptom's entry is the one with the most words of those that it has all the words of, and the earliest on a tie. No two lines have an entry with the same words.
- A search matches just what has a typed wording's words, or its remaining words and those of an entry on its line. So no repair has held if a visit within the distance had that.
- Whichever entry of a line is typed by itself, the search is the very same, and so is the list.

## What's only tested
- Reading the glossary and refusing a bad one, finding its phrases, giving a part its first name, and naming the added wordings.
- That routine work changes no tally and is shown at its visit, and that an empty glossary changes no answer.
- Turning text into words, symptoms, codes and parts, telling whether a symptom has a number, and reading commas and `or` in a search.
- That counts and remarks that there were no codes change no tally, that the words listed above are ignored beside a code, that endings are ignored, and that a code with its FMI is the same in each form.
- Which symptoms become returns for having been written beside a code, within the limits above.
- Reading `--from` and `--to`, refusing a bad period, and giving the list the period that was asked for.
- Reading the file, refusing a bad one, and giving each row to its truck.
- That the order of the rows in the file changes no tally. Also how rows are joined in the cases that aren't listed above.
- Picking a truck, and the screens, including what they say of the period, of a later return, what a part was replaced with, and which parts of an episode's other repairs were never replaced alone.

The tallies are also compared with a plain version, from the CSV on. Its generated histories have overlapping jobs, road tests on both sides of the 200, shuffled rows, codes in more or less detail and trucks of several models, and its searches have `or`. Some have a glossary with each kind of line, some a period, and some remarks beside their codes.

Nothing proves that the program never panics: indexes and arithmetic that the compiler can't show to be safe are checked at run time. So are its limits, which let it read only the files that you name, and write none.

A history of 200,000 jobs loads in about 1.5 seconds, and takes about 430 MB when a search matches all of it. A glossary of 500 lines adds from a tenth to a half to that time.
