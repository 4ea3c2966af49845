# Reviews

## 2027-01-09, at a4bea97
I ran the built program on a terminal. I found six bugs, all in how text is read, and none in the period.

**Tried, with nothing wrong**
- Periods: their edges, bad dates, and a period with a truck, a distance, a glossary and an opened repair.
- Returns at the distance and one beyond it, and road tests of 200 and 201.
- Histories that were doubled, cut short, badly quoted, not UTF-8, linked or piped, or had a BOM, CRLF or escape characters.
- Scrolling a long episode, the dialogs and a tiny screen.
- 108,000 rows and 480 searches of random odd text, with no panic, and histories of 200,000 jobs.

### Bugs, worst first
Tallies are held/failed/undecided, at the usual 10,000. Bugs 2 to 6 use this history, with their own A and B as the symptoms, and no codes unless they give some:

    job,date,truck,make,model,odometer,symptoms,codes,repairs
    J1,2026-01-05,T1,Volvo,FH,100000,A,,first
    J2,2026-01-20,T1,,,102000,B,,second
    ,2026-06-01,T1,,,150000,,,

**1. "No codes" on each row of a job gives one of its parts the whole cure.** Search `losing power` in:

    job,date,truck,make,model,odometer,symptoms,codes,repairs
    J1,2026-01-05,T1,Volvo,FH,100000,loses power,no codes,turbo
    J1,2026-01-05,T1,,,100020,,no codes,hose
    ,2026-06-01,T1,,,150000,,,

- Right: hose + turbo 1/0/0, as when those cells are empty or say "none". It's one job, within the 200, and no complaint was repeated (SPEC.md, and rule 4). NOTES.md does call such text a symptom, but no owner would call it a complaint.
- Got: turbo 1/0/0, and no row for the hose, which the opened repair puts under "Another fault: no codes". "No codes stored", "none stored" and "OK" do the same.

**2. A repair holds though the fault came back as "lacked power".** A is `lacks power`, B is `lacked power`, and the search is `lacks power`.
- Right: second 1/0/0, first 0/1/0. NOTES.md says that -ed is ignored, and that "lack" counts as "lose" (rules 1 and 2).
- Got: first 1/0/0, and no row for second. `losing power` misses "lacked power on hills" too, and `reduced power` misses "reduces power".

**3. A repair holds though the fault came back with "a" before a number.** A is `1500 rpm vibration`, B is `a 1500 rpm vibration`, and the search is A.
- Right: second 1/0/0, first 0/1/0. B has every word that was typed, and filler is ignored (rules 1 and 2).
- Got: first 1/0/0, and no row for second. `loses power on 6% grade` misses "loses power on a 6% grade" too.

**4. A count in the codes column makes any other complaint a return.** A is `loses power` with the codes `"SPN 102, FMI 18, OC 1"`, B is `wiper broken` with `"SPN 84, FMI 2, OC 1"`, and the search is `losing power`.
- Right: first 1/0/0 alone, as without the commas. The visits share no symptom and no fault code, since OC is the occurrence count.
- Got: second 1/0/0, first 0/1/0, so mending the wiper cures lost power. So it does for `"P0299, count 3"` and `"B1234, count 3"`, and if both cells say `0 faults`, `0 fault codes`, `0 active codes` or `0 DTCs`. NOTES.md promises to drop only a count with no separator, "0" and "0 codes", but no owner would want this answer.

**5. "Pulls", "pulses" and "pulley" are one word.** A is `brakes pulling`, B is `brakes pulsing`, and the search is A.
- Right: first 1/0/0 alone. These are different faults, and the words differ by more than the endings that NOTES.md lists.
- Got: second 1/0/0, first 0/1/0. "Steering pulley squeals" is also a return of `steering pulls`.

**6. A glossary whose lines end in CR alone is ignored without a word, if it starts with a comment.** The glossary is `# words\rfault: loses power; sluggish\r`, A is `loses power`, B is `sluggish`, and the search is `losing power`.
- Right: second 1/0/0, first 0/1/0 (rule 12), or a refusal, which is what a history with those line ends gets. Such files are rare.
- Got: first 1/0/0.

### For the owner to decide
I saw each of these. They follow from README.md or NOTES.md, or neither rules them out, but they could mislead a mechanic.

**A repair looks held when it may not have**
- With `phrase: air leak`, "air leaks" is no longer a return of `air leak`, though it is with no glossary. With `phrase: power steering`, "power steering heavy" isn't one of `steering heavy`.
- "Won´t start" or "won\`t start", with an accent for the apostrophe, isn't a return of `won't start`, and phrases have the same gap. Nor is "cannot start" or "didn't start".
- Nor is "AC" a return of `A/C`, "over-heating" of `overheating`, "60mph" of `60 mph`, "SPN102FMI18" of `SPN 102`, or "SPN 102, 110" of `SPN 110`.
- "Low power and brakes squeal" isn't a return of `losing power on hills`. For `losing power`, "E12 underboost" isn't one of "E12 boost low".
- A last reading of 1000100, mistyped for 100100, makes the repair held. The trucks 1-12 and 11-2 are one truck, so one's reading can vouch for the other's repair.

**The wrong part gets the credit**
- A job's first part gets the whole cure if its second was fitted 201 further on. So does a filter if a turbo was fitted the next day, 5 further on, under a new job number with no complaint. So does one that was fitted with routine work.
- If an export repeats the complaint on each row of a job, the part before a road test fails and the one after it holds.
- "No start" a week later, at the same reading and with no job number, makes battery + starter one repair that held. A return as P0299 after "loses power", on the same job, is joined likewise.
- "Fuse 7.5A" and "fuse 75A" share a row. "Hose + turbo" and "hose; turbo" get two rows with the same name.

**A repair fails for something else**
- A comma cuts a complaint into scraps that are returns: "oil pressure, high" of `low oil pressure`, "leak, coolant" of `oil leak`, and "smoke, white" of `black smoke`. README.md says that commas separate, but doesn't warn of this.
- For `P0299`, after "P0299, cleared", a broken wiper with "cleared" in its codes is a return. So is one with "no codes" after "P0299; no other codes".
- `SPN 102 FMI 18 or FMI 3` takes SPN 94 FMI 3 for a return.
- These of README.md's limits do as it says: "road test: no smoke", "coolant leak and low air pressure", C0035 beside two complaints, a symptom that grows through sentences, and a plain "SPN 102".

**Periods**
- A turbo that was fitted in October counts under `--from 2026-01-01` if the truck then stood still and got a wiper blade in March, under another job number. They're one set, made in March. This is NOTES.md's first open question, but with five months and two jobs between the parts.
- Under `--to 2025-12-31`, a return in January fails December's repair. That's its second.

**Speed**
- Opening a common repair is slow if parts have many different names. At 200,000 jobs it took 8 seconds with 100,000 names, and 20 seconds with 30,000 names, up to four parts a job and a distance of 200,000. Loading and searching took under a second each.

## 2027-01-09, a second review, at 3553339
I ran the built program on a terminal, and looked where the first review hadn't: codes inside complaints, the search box and Tab, later episodes, and other ways of writing codes. I found seven more bugs. The code is unchanged since the first review, and I didn't try its six again.

**Tried, with nothing wrong**
- Histories separated by semicolons or tabs, with line breaks in cells, or with empty columns at the end. Rows with too many or too few cells are refused.
- Readings and distances up to 2^63 - 1, Cyrillic and German symptoms, and a glossary with a BOM or CRLF.
- Widening from a truck, changing the distance, opening a repair again after scrolling, Ctrl-C in the dialogs, and a set of 120 parts.
- 100,000 trucks of 5,000 models, and opening an episode of 20,000 visits.

### Bugs, worst first
Tallies are held/failed/undecided, at the usual 10,000. Bugs 1, 2 and 4 to 6 use this history. A and B are symptoms, X and Y are codes, and those that aren't given are empty:

    job,date,truck,make,model,odometer,symptoms,codes,repairs
    J1,2026-01-05,T1,Volvo,FH,100000,A,X,first
    J2,2026-01-20,T1,,,102000,B,Y,second
    ,2026-06-01,T1,,,150000,,,

In all five, **the right answer is first 1/0/0 alone, and the program gave second 1/0/0, first 0/1/0.** So a repair that held has failed, and a repair for something else is the cure.

**1. A word beside a code in a complaint makes unrelated complaints returns.** A is `ABS fault`, B is `P0299 fault`, and the search is A.
- Why: the ABS fault never came back (rule 1, and SPEC.md's "same fault"), and nobody wrote "fault" as a complaint of its own. The answer is right if B is `P0299`, or if "P0299 fault" is in the codes cell.
- It goes the other way too. For the search `P0299`, "wiper fault" is a return of "P0299 fault", "intermittent horn" of "intermittent P0299", and "rear light out" of "P0299 light on".

**2. "And" in a search makes its last word a fault of its own, even in the program's own suggestion.** A is `brakes squeal front and rear` and B is `rear light out`. Type `brakes sq` and press Tab, or type A.
- Why: the mechanic chose the history's very wording, and a rear light isn't that fault. README.md says that commas and `or` are special in a search, but not "and". The answer is right for `brakes squeal front rear`.
- Likewise, "right mirror broken" is a return of `pulls left or right`, when A has just those words.

**3. A later return that has only the fault's code starts no episode, so its repair isn't counted.** Search `losing power` in:

    job,date,truck,make,model,odometer,symptoms,codes,repairs
    J1,2026-01-05,T1,Volvo,FH,100000,loses power,P0299,hose
    J2,2026-03-01,T1,,,115000,,P0299,turbo
    ,2026-06-01,T1,,,150000,,,

- Right: hose 1/0/0, turbo 1/0/0. NOTES.md says that "a later return starts a new episode", and rule 3 that no attempt is lost. README.md's limit is only about repairs *before* a visit that matches.
- Got: hose 1/0/0, and no row for the turbo, though it has one at a distance of 20,000.
- Add `J3,2026-03-09,T1,,,116000,loses power,P0299,sensor`, and the turbo's failure is missing too, while the opened hose says of J2 that "it came back after 15,000 km".

**4. Tab widens a code that was typed with a comma.** X is `"SPN 102, FMI 18"` and Y is `"SPN 102, FMI 3"`. Type `SPN 102, FMI 18`, and press Tab to take the suggestion "SPN 102 FMI 18".
- Why: it's the same code, since a comma before an FMI doesn't end one (NOTES.md), and the list is right until Tab is pressed. The box then says "SPN 102, SPN 102 FMI 18,".
- With X as `MID 128 PID 102 FMI 1`, typing `MID 128, PID 102` and Tab makes MID 128 PID 100 FMI 1 a return.

**5. Codes or positions with the same characters are one fault.** X is the blink code `3-1`, Y is `1-3` or `3-3`, and the search is X.
- Why: they're different codes, and NOTES.md says that "a code matches by its whole number". The answer is right if Y is `3-2`.
- "R/R brake binding" is also a return of `L/R brake binding` and of `R/F brake binding`, which are other wheels. "RR" isn't one of `LR`. This follows the letter of the rule on words, but no owner would want it.

**6. A description with a digit in it cuts an SPN from its FMI.** X is `SPN 102 FMI 18`, Y is `"SPN 102, Intake Manifold #1 Pressure, FMI 3"`, and the search is X.
- Why: FMI 3 is another code, and it was recorded in full. The answer is right without the "#1", or without the commas. "SPN 3216; Aftertreatment 1 Intake NOx; FMI 2" is a return of `SPN 3216 FMI 4` too.
- If X itself is written that way, with FMI 18, the search finds nothing, where it should give first 1/0/0.

**7. A job number ignores case only in A to Z, so one part gets the whole cure.** Search `losing power` in:

    job,date,truck,make,model,odometer,symptoms,codes,repairs
    Ä1,2026-01-05,T1,Volvo,FH,100000,loses power,,turbo
    ä1,2026-01-06,T1,,,100020,,,hose
    ,2026-06-01,T1,,,150000,,,

- Right: hose + turbo 1/0/0, as with A1 and a1. NOTES.md says that job numbers ignore case (and rule 4). Such numbers are rare.
- Got: turbo 1/0/0, and no row for the hose.

### For the owner to decide
I saw each of these. They follow from README.md or NOTES.md, or neither rules them out, but they could mislead a mechanic.

**A repair looks held when it may not have**
- "SPN/FMI 102/18" and "SPN no. 102" aren't returns of `SPN 102`. Nor is "P0299x3" one of `P0299`, "P0301/2/3" of `P0302`, or "MID 128 PPID270 FMI 2" of `MID 128 PPID 270`.
- A comment at the end of a glossary line silently becomes part of its last entry. With `fault: loses power; sluggish # Dave's word`, "sluggish on hills" isn't a return. Commas between routine entries aren't refused either, and the work then counts as a repair.

**A repair is left out**
- If a job's part is fitted 1,000 km after its complaint, with the complaint only on the first row as README.md advises, the screen says that "no repair was recorded".
- After "loses power", a turbo for P0299 alone is shown as "Another fault", even if the episode's next visit has both and makes P0299 the fault's.
- A column headed "job no" is silently ignored, so a job's first part gets the whole cure if its second was fitted the next day, after a road test. So it does if the number is written as J-1 and then J1, or as 0123 and then 123.
- A search for a cell's own text can find nothing, as with "P0299 Turbo underboost" in the codes, or "oil pressure, low" in the symptoms.

**A repair fails for something else**
- A broken wiper is a return of lost power if both visits' codes say "SPN 0 FMI 0", "P0000" or "0.0" for no codes. So it is if they name a control unit or an engine, as in "P0299 EDC17" and then "P20EE EDC17", or the same with DD15. These are like the first review's bug 4.
- "Overheats at 105°C" is a return of `A/C`, "black oil on the floor" of `black or white smoke`, and "won't shift 3 to 2" of `won't shift 2 to 3`.

**The screen and speed**
- At 80 by 24, a fault line of 70 long entries fills the screen with "Also", and no row of the list can be seen.
- Searching for a code is slow if it's stored at every visit, beside complaints that all differ. At 200,000 jobs it took 1 second with 200 jobs a truck, and 13 seconds with 3,300. With three complaints a job, those became 13 seconds and over a minute. Few workshops would have such a history.
