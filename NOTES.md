# Notes

## Open questions
None.

## Rules that always hold
The depths that I'm told, and the one that I give with `OPEN`, are from the surface. The rules on bubbles, shallow water and bounces, here and below, measure from the transducer, whatever the draft. That includes their 1, 2 and 3 m.

1. Every ping gets exactly one depth answer, in order.
2. When the bottom is lost, I'm told that the depth is unknown. An old depth is never passed off as current.
3. Nothing at or below the depth that I'm given is shown as fish. That depth can be too deep if the seabed shows no second bottom. In a ping without a depth, that rests on the depth that I gave with `OPEN`.
4. The false second bottom is never given as the depth when the real one shows above it, at least as strongly, even if fish or the surface's echo touch the seabed. Nor is a later one, if those between them show nearly as strongly.
5. The bubbles that hang from the surface are never shown as the seabed, or as fish.
6. A drop-off is a real change between two depths that were measured. A school never makes one on a level seabed that's being followed and still shows, whether it lies on that seabed or swims above it. That allows for a swell of up to 2 m from crest to trough, as surely as README.md says, since the sounder doesn't take out the boat's rise and fall. There are four exceptions, which are taken for a ledge. That's the safe choice for a boat, and matters more than ruling them out.
   - A hard school at half the depth that's thin and new, and arrives in the same ping in which the seabed dims.
   - Two hard schools at a third and two thirds of the depth, or more that are evenly spaced like that.
   - One hard school at half the depth, after surf has hidden a seabed that moved meanwhile, or now and then in samples of 25 cm or more under deep bubbles.
   - A hard school that shades the seabed, if other fish or loud noise are at twice its depth, or if it has already become the depth while the seabed didn't show.
7. When I cross a steep reef edge, I get its depths and one drop-off, whether or not its second bottom is in range, and even if some pings on it have no depth.
   - Two depths with only such pings between them are on one edge if they're at most 10 s apart, and differ by at least 0.5 m for each second between them.
   - A wall that moves one way by up to 10 m a ping has its depths from its third ping, unless it's one of those that README.md says look like a school.
   - That allows for the same swell of 2 m, unless the edge is only just steep enough or the swell all but cancels its fall, when it may give several.
   - A depth of under 3 m also has to meet rule 9, so a sheer step up onto soft ground that shallow has no depth and no drop-off. It isn't worth a false depth in every wake.
8. With no seabed in range, a stray strong sample in a thick, soft school doesn't give me a depth. That's worth more than the depth of weak sand under soft fish. But a plain, bare seabed at 3 m or more gets its depth by its second ping, if that comes within 5 s and shows it in the same place.
9. A new depth of under 3.00 m is given only if this ping and the one just before it both show the seabed there, each with its second bottom. A ping that ends short of twice the depth plus 50 cm needn't show that. A depth is new unless one that I was given in the last 5 s leads to it. That costs a shallow seabed that shows its second bottom at most one ping, and a seabed that I follow into the shallows keeps its depths. In samples of 50 cm or more, one at 2 m or less may not.
10. While the seabed that I'm following still shows in its place with its own second bottom, I'm never given a deeper echo as the depth.
11. `OPEN` never changes a `DEPTH` or `DROPOFF` line.
12. A ping without a depth has a school `below` only while `OPEN` is on, wholly above my depth, and never within 5 s after a shallower depth. A clock that goes back ends those 5 s.
13. A school's height above the bottom never comes from an old depth, or from mine.
14. `DRAFT` never changes which pings get a depth, and each depth is greater by exactly the draft, which is 0 if I give none. It can't change once a ping has come, even one that couldn't be read.

## Other rules
Their margins of 20 and 30 in strength are fixed, whatever the levels.

### Bubbles and noise
- The top meter always counts as bubbles. They go on down to 50 cm of quiet water, or to a sample at the seabed level that's twice as strong as the 50 cm above it, and wasn't already that strong in the top meter.
- They also end at a seabed between 1 and 2 m that's their only rise of over 30 from one sample to the next, if it has a second bottom.
- An echo under 15 cm thick is interference, and is neither seabed nor fish.
- A ping with over 16 echoes at the seabed level is `noise`.
- A lost bottom is blamed on `bubbles` if they reach below 2 m, or if only its bounces show under them.
- If a ping has two hard echoes that aren't both interference, and neither can be the depth, it's `ambiguous`, or `bubbles` if they get the blame.

### Bounces
- A rise in the bubbles of over 30 within 50 cm may be a seabed, so its second and third bottoms are never the depth, unless they're over 20 stronger than it. A smaller rise counts as a school would, in the rule below on a school at half the depth.
- An echo is `ambiguous` if it could be any bottom from the third to the sixteenth. The first must be such a rise, or an echo that ends by halfway down to it, and at most 20 weaker. Those between must be evenly spaced, with four fifths of its strength.
- A seabed that's buried in the top meter with no rise is given away by a third bottom, or by having been followed there. So is one in deeper bubbles, if they have two thirds of the strength of its second bottom there. In a first ping, a speck of noise can pass for that third.
- A followed seabed that bubbles hide is kept up with by whichever of its first 16 bottoms shows first, if the places of all the earlier ones are at most 30 weaker than that. An echo isn't taken for such a bounce if its own second bottom is the strongest thing below it. If the seabed hasn't moved meanwhile, it still shows under any school that comes after.
- An echo is `ambiguous` if a school at half its depth is anywhere as strong, since the same ping could be a school on the seabed and a second bottom. So is one at three times a school's depth, with something nearly as strong at twice. It's still believed if it has a second bottom of its own and no third, or is the followed seabed with at least four fifths of its strength.
- To overrule the followed seabed, or to clear an echo that may be a second bottom itself, a second or third bottom has to be three samples thick, or as much over the noise as one sample of 80 is at the usual levels.

### Schools that could pass for the seabed
- An echo that's 2 m thick, and only reaches the seabed level by stray samples of up to 30 over it, is a soft school, and is `ambiguous`.
- A soft school's 2 m take in gaps of up to 20 cm. One hard sample with fish above it and 2 m of them below is a stray, however strong. Hard samples aren't strays if the echo's first two or three average the seabed level, or any four in a row do (and one more for each 50 samples in the echo).
- A thick echo with only strays is still a seabed if it's just 2 m long, begins hard and has lost a fifth after a meter, or if it goes on for 2 m from its face and the lower half of that is over a quarter weaker than the upper. So is one with a second bottom that's under 2 m thick, over 1 m below it and more than noise, and one that has begun hard in two pings running while both its ends moved the same way.
- Under a school that lies on it, the seabed begins where the echo steps up by over 30. The step has to last for two samples, have shown in the ping before, or have a second bottom.
- An echo that has grown by over 2 m while its end stayed in place is a school on the seabed, unless its face has a second bottom, or has stayed within 50 cm while the end went down. It isn't a wall until that end has moved by 3 m. Nor is a short echo that has grown by over 1 m, until its end is 1.5 m from anywhere that a swell of under 3 m has taken it, or has moved 3 m in two pings.

### Walls
- An echo that hasn't begun to fade 1 m below its face (or two samples, if that's more) is `ambiguous`, unless that face has a second bottom, or the echo is a wall's.
- An echo is a wall's if its start has moved by 1 m and two samples, at a meter in 3 s or faster, and its end has moved the same way by half to twice as much (a quarter to four times, once the wall is known). If its end is out of range, its start is enough.
- An echo that has moved further than its own length plus that meter is only a wall's if it moved the same way, as a whole, in the ping before too. Each move is at most 10 m, and leaves nothing hard behind. The first doesn't count if it's a short echo's, and under 3 m. After two such moves, a wall can be picked up again within 10 m and 5 s, across pings that don't show it.
- On a slope, a face that's suddenly 1 m further into its echo is `ambiguous` for three pings.

### Ledges, and other echoes above or below the followed seabed
- A followed seabed that's at least 4 m deep still shows while an echo ends within 1.5 m of where it did, and is at the seabed level or has two thirds of its lowest average strength. It's then remembered through any number of pings without a depth, in which a swell may move that place by 1.5 m more.
- An echo above such a seabed is only the depth if it has a second bottom of its own, as a coral head does. If it's over 3 m thick, steps up over 1 m in, or was already there over the seabed, that second bottom has to be below the seabed. If the seabed looks unchanged, all of the echo's bounces down to there have to be hard, and it has to be thin and new.
- What's in the old seabed's place is a ledge's third or later bottom, however strong, if each bottom between them is hard and at most 30 stronger than the ledge. It isn't if it has a second bottom of its own, and the ledge's bounces stop short of that.
- At half the depth, the old seabed's place holds a ledge's second bottom if a third has appeared, or its own second has gone though it would be in range. Otherwise the ledge has to be thin and new, and what's at the old depth a fifth weaker than before and over 30 weaker than the ledge, with no second bottom.
- Once the followed depth has been refused with a ledge at half or a third of it, that ledge's second or third bottom is `ambiguous` even if it's up to 20 stronger. That lasts until any depth is given, or the seabed is forgotten. It goes by the ledge's face, so a thick school that only spans half the depth doesn't count.
- A deeper echo that rule 10 keeps from being the depth makes it `ambiguous`, for as long as both show.
- For that rule, a seabed at any depth shows if it has two thirds of the seabed level. Its second bottom counts as for rule 9, unless that fits the deeper echo better, or is that very echo while the seabed is under the level. An echo that's as near to the followed depth isn't a deeper one. A step that's over 1 m into the seabed's own echo is.

### New and shallow depths
- A seabed in a new place, as in a connection's first ping, is believed at once only if its second bottom shows, and it's at 3 m or more or isn't new.
- A new echo under 3 m is `bubbles` if it lacks its second bottom, and isn't followed. It's `unconfirmed` in the first ping that has one, and again after a ping that couldn't be read.
- For that, a second bottom may be stronger than the seabed, or be a rise of over 30 in its tail, averaged over 25 cm. One sample that's at most 30 over the echo level doesn't count if there's a stronger such speck below it.
- Any depth that was given in the last 5 s may lead to a shallow one, and not just the last. At over ten pings a second, that's the last and about one in each 100 ms. A depth also leads to a wall's echo that's within its own length of it. Following a seabed under surf, with no depth given, doesn't count.

### Drop-offs
- A drop-off changes by at least 0.5 m a second. It's reported once its depths have stalled for 2 s or turned back by 1 m, or at the first readable ping that's over 10 s after the last depth. A gap of over 5 s between readable pings, or a clock that goes back, ends it at once. Its range of pings may take in some nearly level ground at either end.
- A drop-off's 3 m don't include what may be a thin layer of fish at its shallow end. That's what the echo has grown by on the same ground, beyond 50 cm, but no more than its depth has risen since it began to grow. So an echo that only grows downward isn't taken for fish.
- A wall that runs out of range is reported as far as it was measured. A sheer one with no depth beyond its lip gives only `unknown`.

### Fish
- Fish begin at least 2 m down, with quiet water between them and the seabed, and 50 cm of it somewhere between them and the bubbles. An echo up to 1 m thick that begins under 1 m below the bubbles is a shred of them, and not fish.
- Echoes within 1 m of each other, in a ping or from one ping to the next, are one group. It's a school once it has shown in 3 pings and been 50 cm thick, and has passed once 3 pings in a row have missed it.
- Schools that meet keep the lower id. When one splits, the part that overlaps it most keeps the id.
- A school is withdrawn, and doesn't pass, if the ping that shows it up is also the third to miss it. Only its last sighting counts, so one that has since been seen over a depth stays.

### Lines, time and `OPEN`
- Nothing is carried across a gap of over 5 s, or a clock that goes back: not the seabed's place, a slope, a school or the depths that overrule `OPEN`. That goes by the pings that could be read. But `OPEN` stays on, and a school that hasn't yet passed can still be withdrawn.
- A depth overrules `OPEN` if it's shallower than my latest one, whatever mine was when it was given. One that's exactly mine doesn't. Depths that are as deep or deeper don't break the 10 s that turn it off.
- The number in `OPEN` or `DRAFT` is digits alone, and is answered without any leading zeros. `off` is in lower case.
- `OPEN` and `DRAFT` may come in either order, and mean the same.
- An unfinished drop-off or school is reported when the stream ends, if the client can still be reached.
- A blank line is ignored. Any other that isn't `PING …`, `OPEN …`, `DRAFT …` or `END` closes the connection, and nothing after it is read.
- A ping without its newline is answered `cut-off` if the client closes its side. If the client just falls silent, or the server shuts down, it never arrived, and has no answer.
