# Repairs That Held

Type a truck's symptoms and fault codes, and see which repairs the workshop has tried for them on similar trucks, ranked by whether the fault stayed away.

    stet build
    tmp/main sample/jobs.csv
    tmp/main sample/jobs.csv --distance 6000 --miles

The sample is an invented workshop. Type `keeps losing power, P0299`, press Enter to go to the list, and Enter again to open a repair.

- A repair has **held** once the truck has been seen at least the chosen distance further on (10,000 unless you change it), with no report of the fault in between. It has **failed** if the fault came back first. Until then it's **undecided**.
- Parts that were replaced at one visit are one repair, such as `boost hose + turbocharger`. Opening a repair shows its episodes, and names the parts in them that were only ever replaced alongside something else.
- Repairs are ranked by held / (held + failed + 2), so one lucky cure doesn't outrank nine out of ten.

## The same fault
**A symptom counts as what you typed only if it is itself one of your wordings, in more or less detail,** and then it's always a return. Resembling an earlier complaint that matched them isn't enough. So for `black smoke`, "smoke" is a return, but "white smoke" isn't, even after "smoke". If you want both, type `smoke`. After "loses power and brakes squeal", "brakes squeal" isn't a return of `losing power`. An opened repair follows the same rule, also in what it says of a later return.

There's a limit. The program doesn't guess where one complaint ends within a sentence, so that stays one symptom, and the words of a search may come from anywhere in it: `air leak` finds "coolant leak and low air pressure". It's also compared as a whole, so "low power and brakes squeal" isn't a return of `losing power on hills`, though "low power" is. **Semicolons keep complaints apart,** as do commas and line breaks.

If a visit in the episode shows the fault only by a symptom, its codes become the fault's, and are always a return too. If it shows the fault only by a code, its symptoms become the fault's.

**A symptom that's the fault's only because it was written beside one of its codes isn't a return at a visit that has codes, none of them the fault's.** So if you search for `P0299`, a "check engine light" that comes back with P20EE is another fault. It fails nothing, its repair isn't an attempt, and its signs don't become the fault's. The same light with no codes is a return. This goes for every symptom.

Codes have a limit too. Where a visit has two complaints and one code, the history can't say whose code it is, so it counts as the fault's. After "loses power; ABS light on" with C0035, a search for `losing power` takes the next C0035 for a return.

## Keys
| Where | Keys |
|-|-|
| Search box | Commas narrow the search, and `or` gives another wording. Tab takes the suggestion. Enter goes to the list. |
| List | Up and Down move, Enter opens a repair, `/` searches and `q` quits. |
| | `v` picks the truck in the bay, by its name or model. `w` then widens from the same model to the same engine, and then the same make. |
| | `+` and `-` change the distance, and `d` lets you type one. |
| An open repair | The arrows and page keys scroll, and Esc goes back. |

## The job history
It's a CSV file in UTF-8, with a header, and its rows can be in any order. `job` and `engine` are optional, and other columns are ignored.

    job,date,truck,make,model,engine,odometer,symptoms,codes,repairs
    J1,2026-01-05,T1,Volvo,FH,D13,100000,loses power; black smoke,P0299,fuel filter
    J2,2026-01-09,T1,,,,101500,still losing power,,boost hose; hose clamps
    ,2026-03-02,T1,,,,115000,,,

Put semicolons between repairs. Include services and bare odometer readings, like the last row, since they show how far a truck has gone. If a row can't be read, or an odometer runs backward, the program lists the lines to mend and doesn't start.

## What's proved
For any history, once it has been read:
- An attempt is only counted as held if that truck was seen at least the distance further on, and none of its visits within the distance matched anything that was typed, in more or less detail. It's only undecided if no such visit matched and the truck hasn't been seen that far on. It has only failed if the episode has a further visit within the distance.
- A visit with codes only counts in an episode if it itself has something that was typed, or a code from an earlier visit of the episode, in more or less detail. Any other symptom that it shares, such as a lamp or the other half of a sentence, is never enough.
- The same goes for a visit with no codes, except that it may also count for a symptom that the episode had beside a code, or a rewording of one. A sentence that has what was typed is never such a symptom.
- Every visit that matches what was typed is in exactly one of its truck's episodes.
- Each repair's held, failed and undecided add up to its attempts, and all of them add up to the visits in the listed episodes at which something was done.
- An attempt only counts for the repair with exactly the parts of its visit.
- A repair is never ranked below one that held no more often and failed more often.

## What's only tested
- Which wordings and codes match, which of an episode's codes become the fault's, and which complaints that weren't typed are returns, apart from the rules above.
- Narrowing the episodes to those that have every term and are on similar trucks.
- Reading the file, and most of how its rows are joined into visits.
- The screens, including what they say of a later return, and the list of parts that were never replaced alone.

The tallies are also compared with a plain version on generated histories. A history of 200,000 jobs loads in about 1.5 seconds, and takes about 400 MB when a search matches all of it. The program's limits let it read only the file that you name, and write none.
