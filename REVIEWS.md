# Reviews

## 2027-01-08, of commit 6632c05

### What was tried

All of it was on the built page, in Chromium.

- 45 random files, each under 10 mixes of period, slider, choices and date, against a model written
  from README.md. The Plumbers table and the cards' names and advice agreed in all 450.
- Odd files: other alphabets, quotes, semicolons, stray commas, the same rows twice, one cut short,
  other encodings, and the years 0000 and 9999.
- The date box by keyboard, also during a replay, and in far time zones. Sorting, searching, profiles
  and histories. Downloading twelve invented years and opening them again.
- 50,000 rows at every limit, at one fixture, and with 41 MB of notes. No step took over 4 seconds,
  and nothing panicked.

In the cases below the period is 30 days, each job has its own address, and all are of one age. Kit
makes each return ten days later, as the job type Recalls, and a last job on 2026-06-30 ends the records.
**The base file** has Sam with 12 returns on 40 Pumps jobs, and Ana with 5 on 50, all on 2026-01-05.

### Bugs, worst first

1. **Capitals change figures and verdicts in a name with the Turkish ı.**

       Date,Address,Fixture,Job type,Plumber,Building age,Missing part,Planned
       2026-01-05,4 Işık Sokak,Toilet,Toilets,Ali Yılmaz,1950,,
       2026-01-08,4 IŞIK SOKAK,Toilet,Toilets,ALI YILMAZ,1950,,
       2026-06-30,9 Oak St,Toilet,Toilets,Ana Diaz,1950,,

   - Right: Ali Yılmaz has 2 jobs and 1 callback, as he does when both rows are written alike. By
     rules 16 and 23, capitals never matter.
   - Seen: two plumbers, "Ali Yılmaz" and "ALI YILMAZ", with 1 job and no callback each, and no warning.
   - It can flag the wrong person. Put Sam's jobs in the base file on "Işık Sokak", and the card says
     "Sam: Pair with Ana on pumps." Write just their returns as "IŞIK SOKAK", and it says "Ana: Pair
     with Sam on pumps."
   - "Weiß" and "WEISS" do match. Greek "Νίκος" and "ΝΙΚΟΣ", whose capitals drop the accent, don't.

2. **A good file with semicolons is refused if a heading has a line break in it.**

       Date;Address;Fixture;Job type;Plumber;Building age;Missing part;Planned;"Cost
       (net)"
       2026-01-05;4 Elm St;Toilet;Toilets;Ana Diaz;1950;;no;80

   - Right: it opens as 1 visit. Rule 15 allows semicolons and ignores other columns, and that's how a
     spreadsheet saves a heading of two lines. The same file with commas opens.
   - Seen: "It isn’t CSV: in row 1, an unquoted cell contains a quote." The file has no such cell.
   - A heading row with a space after each semicolon, as in `"Date"; "Address"; …`, is refused too,
     though it opens with commas.

3. **"Show all work" doesn't empty the box if its date is impossible or half typed.** This is minor.
   - Input: choose "Toilets", type 06/31/2026 in "Count jobs from", and click "Show all work".
   - Right: the box is empty, by rule 26.
   - Seen: it still shows 06/31/2026 beside the figures for the whole year, and the button is now
     disabled. The notice about an invalid date does appear. Typing just 07/01 does the same. Opening a
     file and going back both empty it.

### For the owner to decide

These follow the rules as they're written, but could mislead a dispatcher with no warning.

1. **Work that only one plumber does always goes "as expected"** (rule 5's exception). Add to the base
   file 40 Boilers jobs of Sam's on 2026-03-05.
   - If all 40 come back, counting from 2026-03-01 says **"Back on track: Sam."** He has 40 callbacks
     against 40.0 expected.
   - More callbacks can clear a flag. With the box empty, 8 returns on the boilers leave him at "Needs
     support", and 9 make him "Within luck". README.md called the opposite proved.
   - One job can flip it. Sam's 60 returns on 100 jobs are "Within luck" beside Ana's none on 29, and
     "about 60 extra callbacks" beside her none on 30.
2. **One visit that's written on two rows is a callback** (rules 8, 15 and 17). A row holds just one
   part, so a job that lacked two invites a second row. Give Sam 40 jobs that lacked a washer, Ana 50
   jobs, and nobody a return. Write two of Sam's again with the part Valve, and he "Needs support".
3. **One mistyped late date makes every recent job count** (rules 3 and 18). With records that end on
   2026-03-12, one row dated 2028-03-12 took the jobs from 107 to 206. Those that hadn't had their
   period counted as held, unless they had already come back. A date in the future gets no warning.
4. **"N/A", "no" and "-" are parts** (rule 15). With "N/A" wherever nothing was missing, Sam's coaching
   turns into "Restock the van. It lacked: N/A (80)."
5. **Some damaged files open.**
   - A ditto mark (`"`) in an ignored Notes column swallows the rows down to the next one. A file of 4
     rows gave "Read 2 rows".
   - If the last column is Missing part and is empty, a stray comma isn't caught. An unquoted `Flat 2,
     9 Oak St` shifted the row, and made a plumber of its job type.
   - A file that was cut off in "Ana" opened with a new plumber, "An".
   - An invisible zero-width space after an address kept its return from being linked.
6. **A download from an earlier date doesn't open as it was.** Its records end at its last unplanned
   visit, and not at the slider's date. So planned visits after that are dropped as booked ahead, and
   fewer jobs may count. One that was saved at Apr 15 with 206 jobs opened at Mar 12 with 107.
7. **Rounding can settle an exact tie in rule 10.** Ana has 10 returns on 30 jobs. Sam has 30 on 60
   that lacked a valve, and 20 on 30 with nothing missing. Each holds just half of his gap, which means
   coaching, but he gets "Restock the van". The same tie at a rate of a quarter gives coaching.

## 2027-01-08, a second look, of commit 8079458

The code is the same as above, so those findings stand, and aren't repeated.

### What was tried

All of it was on the built page, in Chromium.

- 30 random files with chains of returns, planned visits and up to 20 plumbers, each in 5 scenes,
  against a model with exact fractions. The Van stock tab, the third card's parts and vans, the choices,
  both rankings, one profile and every row of the download agreed in all 150.
- Downloads of 40 invented years, searched for repeated rows. 24,000 addresses of quotes, signs and
  digits came back unchanged from a download. There was no spreadsheet here to open them in.
- Odd heading rows and line endings. A million blank rows took 5 seconds, and 50,000 rows of 128
  columns took 9.
- Opening a file while another is read, or during a replay. The browser's Back and Reload, four
  locales, the Visits tab's filters, a history over a profile, and one of 260 visits at a phone's width.
  Nothing panicked.

The cases below are set up as above, with Kit's returns and the last job on 2026-06-30. Jobs are Pumps
jobs of 2026-01-05 with nothing missing, unless it says otherwise.

### Bugs, worst first

1. **A comma at the end of the heading row lets shifted rows in, and a planned visit becomes a callback.**

       Date,Address,Fixture,Job type,Plumber,Building age,Missing part,Planned,
       2026-01-05,4 Elm St,Toilet,Toilets,Sam Lee,1950,,no,
       2026-01-08,4 Elm St,Toilet,Toilets,Sam Lee,1950,,,yes
       2026-06-30,9 Oak St,Toilet,Toilets,Ana Diaz,1950,,no,

   - Right: it's refused for row 3. Its "yes" is past the last heading, which is a problem by rule 15.
     Without the heading row's last comma, such a row is refused.
   - Seen: "Read 3 rows: 3 visits", with no warning. Sam has 2 jobs and 1 callback.
   - A spreadsheet pads every row to the widest when it saves. So a dispatcher who opens a refused file
     to mend it, and misses a row, would get just this file.
   - It can flag someone. Give Sam 40 jobs and Ana 50, with no returns. Three planned visits written
     that way turn "Nobody stands out" into "Sam had about 3 extra callbacks".
   - With Address, Fixture, Job type and Plumber as the last columns, an unquoted `Flat 2, 9 Oak St`
     gets in the same way. It made a plumber called "Toilets".

2. **Some invented years lose a visit when they're downloaded and opened again.** This is minor.
   - Input: click "Invent another year" up to no. 15, download the visits, and open that file.
   - Right: the same 6,961 visits and 5,891 jobs. README.md says that a download opens as the same
     visits, apart from late planned ones.
   - Seen: "6,960 visits, 1 repeated", and 5,890 jobs. June's callbacks go from 47 to 46. She has two
     like visits to 269 Granary Square on 2026-05-09, which the page first counted as a job and its return.
   - Years 16, 27 and 36 lose one too.

### For the owner to decide

These follow the rules as they're written, but could mislead a dispatcher with no warning.

1. **A file that's newest first blames whoever went back the same day** (rule 8). Sam has 40 jobs and
   Ana 50, and Ana goes back to 10 of Sam's that day, with no other returns. Oldest first, the card says
   "Sam: Pair with Ana on pumps." With the rows reversed, it says "Ana: Pair with Sam on pumps."
2. **A change in the whole firm is put down to single plumbers** (rules 5, 24 and 27), since what's
   expected comes from all dates. Sam and Ana each have 30 returns on 100 jobs.
   - Each then has 15 on 300 in March. Counting from 2026-03-01 praises both, and says "Back on track:
     Ana and Sam." They did just alike, and neither is flagged with the box empty, or at Feb 28.
   - If Sam leaves, and just Ana has the 15 on 300, he has "about 19 extra callbacks". He did exactly
     as well as she did while he was there.
3. **"Back on track" can name someone whose weak spot got worse** (rule 27). To the base file, add
   March jobs: Sam's 12 returns on 30 Pumps and 1 on 100 Toilets, and Ana's 10 on 100 Toilets. From
   2026-03-01 it says "Back on track: Sam." He was to be coached on pumps, which went from 30% to 40%.
4. **One job can be a part's whole yardstick** (rule 7), where a plumber's takes 30. Sam's jobs here
   all lacked a valve.
   - His 3 returns on 30, beside one job of Ana's that held, give "Carry it". His 30 on 30, beside one
     that came back, give "No clear cost". So do 40 on 40 with no like job at all.
   - Jobs with nothing to compare them to still count toward the 30. Sam has 2 returns on 2 Pumps jobs,
     and none on 28 Boilers jobs, and Ana has 2 on 50. The valve is recommended and Sam is flagged, on
     the strength of two jobs.
5. **Rounding also settles a tie in the fair ranking** (rule 9). Ana and Bob each have 10 returns on 30
   jobs, and Sam has 10 on 40 Taps jobs. With Kit, all four are at exactly 1.00×. They're placed Kit,
   Sam, Ana and Bob, and not alphabetically. README.md does warn that rounding can tip a tie.
