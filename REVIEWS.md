# Reviews

Each says what was seen at its own commit. Bugs 1 to 3 of each have since been fixed, and so has the slope in the first one's bug 5. README.md gives the rest as limits.

## 2027-01-08, at a0adfe1

Five bugs were found, all with the built server at the usual levels.

### What was tried
- Odd `DRAFT`, `OPEN` and `PING` lines, lines at the 32 KB limit, cut off or sent a byte at a time, huge times, 51 boats at once with different drafts, a stranger's protocol, a shutdown and a minute of silence. Nothing was wrong.
- Two million random pings at five pairs of levels. Each got one answer, in order, nothing crashed, and each school was ended once. The slowest of 27 kinds of the largest ping took 8 ms.
- About 6,800 made-up trips whose truth is known, over level ground, shallows and walls, with noise, bounces and soft or hard schools, at 25 ms to 2 s between pings. These led to bugs 1 and 3. The others came from cases made by hand.

### Bugs, worst first
Each case is a new connection that ends with `END`. Unless it says otherwise, its pings are 1,000 ms apart from time 0, with a spacing of 50 and 120 samples. The first two samples are 255 200, and the rest are 0, except:

    S(d)   200 150 85 from d m: level ground
    W(d)   200 200 200 200 200 150 85 from d m: a wall
    A      150 110 60 from 5 m, and 90 60 from 10 m: sand, with its second bottom
    R      230 160 90 from 13 m
    B      nothing, but the ping begins 255 240 220 200 170 140 110 80 60: surf

**1. A steep reef wall gets no depths and no drop-off, going up or down.**
- Input: S(40)×4, W(35), W(30), W(25), W(20), W(15), S(10)×4.
- Right: depths on the wall, and one `DROPOFF up` from 40.00 to 10.00. SPEC.md has the server follow the seabed across steep reef edges, and so does rule 7. The whole echo is moving, there's no noise, and none of README.md's limits on walls applies.
- Seen: pings 5 to 9 are `unknown ambiguous`, 10 is `unconfirmed` and 11 is `10.00`. There's no `DROPOFF` line, though the seabed rose by 30 m in 6 s.
- It's the same going down, and in samples of 10 cm. At 4.5 m a ping, or going down this same wall at two pings a second, every ping on it has its depth and the drop-off is given.

**2. A followed seabed is shown as fish, and the depth is too deep, when a strong echo shows below it.**
- Input: A×4, (A+R)×5, A×4. R might be a rock face off to the side, in the edge of the beam.
- Right: `5.00` or `unknown` throughout, with no school or drop-off. The seabed hasn't changed at all, and still has its second bottom, while R has none though 26 m is in range. SPEC.md says that echoes at or below the seabed never count as fish, and so does rule 3.
- Seen: pings 6 to 9 are `13.00`, in 5 m of water. Ping 7 has `DROPOFF down pings=4-6 from=5.00 to=13.00`, and ping 11 has one back up. From ping 8 the seabed is `SCHOOL 1 below … top=5.00`, and its second bottom is `SCHOOL 2 below … top=10.00`.
- It was still so after a minute of R, and is the same in samples of 10 cm. If R begins with 200 to 224, the answer is `unknown ambiguous`.

**3. A sheer reef edge has no drop-off if the depths on either side of it are over 5 s apart, though pings never stopped.**
- Input: S(10)×4, S(30)×4, with pings 3,000 ms apart. Or at the usual 1,000 ms, with surf on the edge: S(5)×4, B×4, S(30)×5.
- Right: `DROPOFF down pings=4-6 from=10.00 to=30.00`, and `DROPOFF down pings=4-10 from=5.00 to=30.00`, by rule 7. Both ends were measured, and the change is over 3 m a second, where NOTES.md asks for 0.5. Its rule on gaps of over 5 s goes by the pings that could be read, and there's no such gap.
- Seen: the depths on both sides, and no `DROPOFF` line. The first is reported at 2,500 ms between pings and not at 2,501, and the second with B×3.
- Also at 3,000 ms, S(10)×4, S(15), S(20), S(25), S(30), S(35), S(40)×4 gives `from=20.00`, and so leaves out the top 10 m.

**4. In coarse samples, a plain seabed that's followed in to 1 or 2 m is `no-echo`.**
- Input: a spacing of 100 and 30 samples. The first is 255, with 240 at the depth and 150 at twice the depth. The depths are 5, 5, 4, 3, 2, 2 and 2 m.
- Right: `2.00` for the last three, and a drop-off up from 5.00. By rule 10, a seabed that's followed into the shallows keeps its depths, and this one stands in quiet water with its second bottom. README.md advises finer samples there, but only warns of bounces in water under a meter deep.
- Seen: `unknown no-echo`, which is also the answer in blue water, and no drop-off. With a first sample of 230, the depths and the drop-off are given. At a spacing of 50, a seabed at 1.00 m is lost in the same way.

**5. A school or a slope is carried across a clock that goes back.** This is minor, since it takes a clock that then comes forward again.
- Input: four pings with S(40) and four samples of 90 from 10 m, at times 0 to 3000. Then S(40) alone at time 0, and the first kind again at 4000.
- Right: school 1 ends at ping 4. NOTES.md says that nothing is carried across a clock that goes back, and names a slope and a school.
- Seen: ping 6 has `SCHOOL 1 below pings=2-6`. Likewise, depths of 5.00 at time 10000 and 15.00 at 11000, with an empty ping at time 0 between them, make a `DROPOFF`.

### For the owner to decide
README.md or NOTES.md allows for each of these, but they could hurt. Each was seen.
- **A coral head with no second bottom is shown as fish, over a confident, deep depth.** S(20)×4, (S(4)+S(20))×4 gives `20.00` throughout, and a school at 4.00. Should a hard echo that shallow make the depth `unknown`?
- **A seabed that makes no rise in the bubbles gets double its depth.** Pings that begin 255 240 230 220 210 150, with 170 120 60 from 4 m, give `4.00`, though they could be of a seabed at 2 m.
- **An `OPEN` that's left on shows a soft seabed as fish, and nothing turns it off.** After `OPEN 100`, 120 90 60 from 30 m is a school from the third ping on.
- **Loose bubbles pass for fish or a shoal.** After `OPEN 100`, four samples of 90 from 3 m are a school. With nothing else in range, 180 140 70 from 3 m is a depth of `3.00` by the second ping.
- **Interference makes schools in samples of 50 cm.** With one sample of 200 at a random depth in 3 pings out of 10, 12 one-minute trips in 100 had a school, and with one in every ping, 98 did. At 10 and 25 cm, none did. README.md advises fine samples, but the notes only warn of false depths.
- **A centimeter of draft can decide whether `OPEN` stays on,** which is NOTES.md's first question. Over S(29.5), `OPEN 30` turns itself off with `DRAFT 49`, and stays on with `DRAFT 50`. That seems the right reading.

## 2027-01-08, a second review, at cc88b82

Four more bugs were found, all with the built server at the usual levels. The code is the same as in the review above, whose cases weren't run again.

### What was tried
- About 22,500 made-up trips whose truth is known, mostly where two things meet: a school with surf, another school, unreadable pings or a change of spacing, and a step or a wall with fish or a change of ground. These led to bugs 1 to 3. Bug 4 came from a case made by hand.
- Among those trips, schools in samples of 1 to 3 cm and in water of 50 to 350 m, and shallows with bounces that are late by the draft, echoes that clip at 255, or strengths and levels at a quarter of the usual. None gave a wrong depth or a false drop-off.
- 20,000 pings still on their way after `END` or a bad line, a client that's slow to read or closes its side, CRLF and tabs, over 1,300 schools in one ping, and trips of 600,000 pings, one with a stopped clock. No answer was lost, and the server stayed under 9 MB.

### Bugs, worst first
The cases are written as above, with the same S(d) and B. Each input does the same in samples of 10 cm, with every sample sent five times. The other pings are:

    T(d)   150 110 60 from d m: sand
    K(d)   250 190 100 from d m, 190 140 70 from twice that, and 140 100 50 from three times: rock, with two bounces
    G      S(8), and 140 100 60 from 16 m: a seabed with its second bottom
    U      only that second bottom, and the ping begins with 20 samples that fall by 5 from 255 to 160: surf down to the seabed
    H(d)   220 220 from d m: a hard school

**1. After a step up to a third of the depth, the seabed never gets its depth, and there's no drop-off.**
- Input: T(30)×4, K(10)×300.
- Right: `10.00`, and `DROPOFF up` from 30.00 to 10.00, by rule 7. The rock is thin, new and the strongest echo, and has a second bottom of its own, which is what README.md asks of an echo above a followed seabed. Its limit is for a ledge at half the depth, and there the depth does come, after 5 s.
- Seen: `unknown ambiguous` for all five minutes, and no `DROPOFF`. So the boat is on the reef with no warning. If `OPEN 20` was sent over the sand, the reef is shown as a school at 10.00, and `OPEN` stays on.
- T(15) to K(5) does the same. The depth came back once the rock rose to 9 m, still with no drop-off. In a new connection, after T(35), or with a third bottom that begins with 129, K(10) is `10.00` at once.

**2. Two seconds without a depth on a reef edge lose its drop-off, or cut it in two.** Unlike bug 3 above, no two depths are over 5 s apart.
- Input: S(10)×4, S(11), S(12), B×2, S(14.5)×5.
- Right: `DROPOFF down pings=4-9 from=10.00 to=14.50`, by rule 7. Both ends were measured, and the seabed fell by 0.9 m a second, without stalling, and with no swell.
- Seen: no `DROPOFF`, and none going up either. With S(13), S(14) or B, S(14) in place of B×2, it's given.
- A higher edge gets two. S(10)×4, S(12), S(14), S(16), B×2, S(22), S(24), S(26), S(28)×4 gives 10.00 to 16.00 and 16.00 to 28.00.
- At 2,000 ms between pings, it takes no surf. S(d) at 10, 10, 10, 10, 12, 14, 20, 26, 32, 32, 32 and 32 m gives two drop-offs, and at 1,999 ms it gives one.

**3. One ping of surf lets a school at half the depth become the depth, and make a drop-off.**
- Input: G×4, U, (G+H(4))×10, G×4.
- Right: `8.00` or `unknown` throughout, and no drop-off, by rule 6. The seabed is level, is followed through the surf by its bounce, and then shows unchanged in every ping. The rule's exception for deep bubbles is only for samples of 25 cm or more, and this happens at 10 cm too.
- Seen: pings 11 to 15 are `4.00`, and ping 17 has `DROPOFF down pings=15-16 from=4.00 to=8.00`.
- It's the same if U comes while the school is already there. With G in place of U, the school's pings are all `unknown ambiguous`, as README.md says.

**4. A hard school with other fish at twice its depth makes two drop-offs on a level seabed.**
- Input: 12 pings, each with four samples of 90 from 16 m, which are a soft school. Pings 1 to 4 and 9 to 12 have a seabed of 180 140 80 from 40 m. In pings 5 to 8 it's shaded to 150 120 70, under a school of 230 230 from 8 m.
- Right: `40.00` or `unknown`, and no drop-off, by rule 6. The seabed still shows at its level, and this is none of the rule's three exceptions. README.md adds a limit for loud noise where a school's second bottom would be, but this echo was already being shown as `SCHOOL 1`.
- Seen: pings 5 to 8 are `8.00`, with `DROPOFF up pings=4-5 from=40.00 to=8.00`, and one back down. The soft school passes, and comes back as school 2.
- Without the soft school, or if the seabed only dims to 159, those pings are `unknown ambiguous`.

### For the owner to decide
README.md or NOTES.md allows for each of these, or can be read to, but they could hurt. Each was seen.
- **A school that shades the seabed for two pings stays the depth after the seabed is back.** S(30)×4, then a school of 230 170 100 from 10 m for ten pings, with the seabed at 120 90 60 in the first two and S(30) in the rest. The depth is `10.00` from the school's second ping to its last, with a drop-off at each end.
- **Shortening the range turns a known school into a reef.** Four pings of S(30) with 200 200 from 10 m show a school. If the next pings have only 50 samples, it's a depth of `10.00`, with a `DROPOFF up` from 30.00. Should a ping that ends above the followed seabed be `unknown`?
- **A swell makes drop-offs on a gentle slope.** At 0.3 m a second, with a swell of 2 m every 8 s, there were four in 40 s. In calm water there are none. README.md only warns that a swell can break up a wall.
- **A plain seabed with no second bottom can stay `unconfirmed` for good,** though rule 8 promises its depth by the second ping. S(20) does at 5,001 ms between pings, and so does rough ground that goes S(10), S(12), S(10) and so on. The protocol names no slowest rate of pings.
