# Reviews

## 2027-01-09, at a4bea97
I ran the built program on a terminal. I found six bugs, all in how text is read, and none in the period.

**Tried, with nothing wrong**
- Periods: their edges, bad dates, and a period with a truck, a distance, a glossary and an opened repair.
- Returns at the distance and one beyond it, and road tests of 200 and 201.
- Histories that were doubled, cut short, badly quoted, not UTF-8, linked or piped, or had a BOM, CRLF or escape characters.
- Scrolling a long episode, the dialogs and a tiny screen.
- 108,000 rows and 480 searches of random odd text, with no panic, and histories of 200,000 jobs.

### Bugs, worst first
Tallies are held/failed/undecided, at the usual 10,000. Bugs 2 to 6 use this history, with their own A and B as the symptoms, and no codes unless they give some:

    job,date,truck,make,model,odometer,symptoms,codes,repairs
    J1,2026-01-05,T1,Volvo,FH,100000,A,,first
    J2,2026-01-20,T1,,,102000,B,,second
    ,2026-06-01,T1,,,150000,,,

**1. "No codes" on each row of a job gives one of its parts the whole cure.** Search `losing power` in:

    job,date,truck,make,model,odometer,symptoms,codes,repairs
    J1,2026-01-05,T1,Volvo,FH,100000,loses power,no codes,turbo
    J1,2026-01-05,T1,,,100020,,no codes,hose
    ,2026-06-01,T1,,,150000,,,

- Right: hose + turbo 1/0/0, as when those cells are empty or say "none". It's one job, within the 200, and no complaint was repeated (SPEC.md, and rule 4). NOTES.md does call such text a symptom, but no owner would call it a complaint.
- Got: turbo 1/0/0, and no row for the hose, which the opened repair puts under "Another fault: no codes". "No codes stored", "none stored" and "OK" do the same.

**2. A repair holds though the fault came back as "lacked power".** A is `lacks power`, B is `lacked power`, and the search is `lacks power`.
- Right: second 1/0/0, first 0/1/0. NOTES.md says that -ed is ignored, and that "lack" counts as "lose" (rules 1 and 2).
- Got: first 1/0/0, and no row for second. `losing power` misses "lacked power on hills" too, and `reduced power` misses "reduces power".

**3. A repair holds though the fault came back with "a" before a number.** A is `1500 rpm vibration`, B is `a 1500 rpm vibration`, and the search is A.
- Right: second 1/0/0, first 0/1/0. B has every word that was typed, and filler is ignored (rules 1 and 2).
- Got: first 1/0/0, and no row for second. `loses power on 6% grade` misses "loses power on a 6% grade" too.

**4. A count in the codes column makes any other complaint a return.** A is `loses power` with the codes `"SPN 102, FMI 18, OC 1"`, B is `wiper broken` with `"SPN 84, FMI 2, OC 1"`, and the search is `losing power`.
- Right: first 1/0/0 alone, as without the commas. The visits share no symptom and no fault code, since OC is the occurrence count.
- Got: second 1/0/0, first 0/1/0, so mending the wiper cures lost power. So it does for `"P0299, count 3"` and `"B1234, count 3"`, and if both cells say `0 faults`, `0 fault codes`, `0 active codes` or `0 DTCs`. NOTES.md promises to drop only a count with no separator, "0" and "0 codes", but no owner would want this answer.

**5. "Pulls", "pulses" and "pulley" are one word.** A is `brakes pulling`, B is `brakes pulsing`, and the search is A.
- Right: first 1/0/0 alone. These are different faults, and the words differ by more than the endings that NOTES.md lists.
- Got: second 1/0/0, first 0/1/0. "Steering pulley squeals" is also a return of `steering pulls`.

**6. A glossary whose lines end in CR alone is ignored without a word, if it starts with a comment.** The glossary is `# words\rfault: loses power; sluggish\r`, A is `loses power`, B is `sluggish`, and the search is `losing power`.
- Right: second 1/0/0, first 0/1/0 (rule 12), or a refusal, which is what a history with those line ends gets. Such files are rare.
- Got: first 1/0/0.

### For the owner to decide
I saw each of these. They follow from README.md or NOTES.md, or neither rules them out, but they could mislead a mechanic.

**A repair looks held when it may not have**
- With `phrase: air leak`, "air leaks" is no longer a return of `air leak`, though it is with no glossary. With `phrase: power steering`, "power steering heavy" isn't one of `steering heavy`.
- "Won´t start" or "won\`t start", with an accent for the apostrophe, isn't a return of `won't start`, and phrases have the same gap. Nor is "cannot start" or "didn't start".
- Nor is "AC" a return of `A/C`, "over-heating" of `overheating`, "60mph" of `60 mph`, "SPN102FMI18" of `SPN 102`, or "SPN 102, 110" of `SPN 110`.
- "Low power and brakes squeal" isn't a return of `losing power on hills`. For `losing power`, "E12 underboost" isn't one of "E12 boost low".
- A last reading of 1000100, mistyped for 100100, makes the repair held. The trucks 1-12 and 11-2 are one truck, so one's reading can vouch for the other's repair.

**The wrong part gets the credit**
- A job's first part gets the whole cure if its second was fitted 201 further on. So does a filter if a turbo was fitted the next day, 5 further on, under a new job number with no complaint. So does one that was fitted with routine work.
- If an export repeats the complaint on each row of a job, the part before a road test fails and the one after it holds.
- "No start" a week later, at the same reading and with no job number, makes battery + starter one repair that held. A return as P0299 after "loses power", on the same job, is joined likewise.
- "Fuse 7.5A" and "fuse 75A" share a row. "Hose + turbo" and "hose; turbo" get two rows with the same name.

**A repair fails for something else**
- A comma cuts a complaint into scraps that are returns: "oil pressure, high" of `low oil pressure`, "leak, coolant" of `oil leak`, and "smoke, white" of `black smoke`. README.md says that commas separate, but doesn't warn of this.
- For `P0299`, after "P0299, cleared", a broken wiper with "cleared" in its codes is a return. So is one with "no codes" after "P0299; no other codes".
- `SPN 102 FMI 18 or FMI 3` takes SPN 94 FMI 3 for a return.
- These of README.md's limits do as it says: "road test: no smoke", "coolant leak and low air pressure", C0035 beside two complaints, a symptom that grows through sentences, and a plain "SPN 102".

**Periods**
- A turbo that was fitted in October counts under `--from 2026-01-01` if the truck then stood still and got a wiper blade in March, under another job number. They're one set, made in March. This is NOTES.md's first open question, but with five months and two jobs between the parts.
- Under `--to 2025-12-31`, a return in January fails December's repair. That's its second.

**Speed**
- Opening a common repair is slow if parts have many different names. At 200,000 jobs it took 8 seconds with 100,000 names, and 20 seconds with 30,000 names, up to four parts a job and a distance of 200,000. Loading and searching took under a second each.
