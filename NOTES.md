# Notes

## Open questions about the spec
- **Should the day's last round wait for a guest's open room?** Rule 16 says not. With one round
  left and warm air at 11:30, he's called to shut the other rooms then. A room whose do-not-disturb
  hours end at 12:00 is left with no round, and stands open for the rest of the day.

## Rules that must always hold
1. I'm never told to air a room while the air that it would let in is warmer than its own.
2. I'm never given a round in my sleeping hours.
3. I'm never given more rounds in a day than my limit, counting those that I've made.
4. I get no advice for a room while its thermometer, or the one outside its shutters, is silent.
5. The panel doesn't forget which rooms I opened or how many rounds I made, even after a power cut.
6. If I follow the advice, the guests come back to cooler bedrooms than if I'd left them shut.
7. Once I'm told NOW, the round waits twenty minutes for me, unless warm air, silence, bedtime or my
   limit forbids it, or there's a new forecast, a press of p or a restart. A room leaves it when its
   do-not-disturb hours begin, or when rule 18 says that it must.
8. A thermometer that falls silent and comes back during my round doesn't cost me the rest of it.
9. Keeping a round due never breaks any of these rules.
10. The porter is never sent out off duty, on a night that he's away, past his limit, or to a room
    that isn't his. Rules 1, 4, 5, 7, 8 and 18 hold for him too, with the end of his duty for
    bedtime.
11. Every round counts for exactly one of us, even after a power cut.
12. No room is left for the porter to shut unless he can be sent to shut it.
13. Nobody is told to open or shut a room in its do-not-disturb hours.
14. If no later round could shut a room that was left for the porter, p calls me to shut it now,
    provided I'm up, my limit allows, and rules 4 and 13 do.
15. The screen fits 80 by 24 with five rooms, though a long round or advice may be cut short.
16. Until bedtime, I'm called to shut any open room that no later round could shut in time, unless
    my limit, silence, its do-not-disturb hours or a finished round forbids it. So is the porter,
    for his rooms, until his duty ends.
17. No room's round is set under twenty minutes before its do-not-disturb hours, but for such a
    shutting.
18. I'm never sent out to open a room that the panel plans to shut within twenty minutes.

## Other rules
- The thermometers come by a text log, which a logger appends to and the panel follows.
- Each room lets air in from one side, the courtyard or the street.
- "Never" allows no warm air at all. A room that no porter can reach stays shut all night if the air
  outside is still warmer at bedtime, or will be warmer again before he wakes, even if airing would
  cool it on balance. Nor is a room opened before its do-not-disturb hours, if the air would turn
  warm before a round could shut it again.
- A trip that the panel didn't ask for counts toward the limit. If it takes him past the limit, he's
  asked for no other room.
- The limit's day begins twenty minutes before he wakes. A round that he begins earlier still counts
  for the day before.
- Rounds are set for whole ten minutes, at least twenty before bedtime, but for one that rule 14 or
  16 calls. One that has shown NOW can be made until bedtime.
- A NOW that first shows between whole ten minutes counts as set for the earlier of them. So at
  20:42 it may have a room whose hours begin at 21:00, or open one that's to be shut at 21:20. From
  20:50 the first of those joins no round, even one that's due or under way, but for rule 16.
- Each room of a round that shows NOW stays due until he presses its key. That lasts twenty minutes
  from when NOW first showed or, if he begins the round in that time, twenty from its first key.
  Then the panel plans afresh. It may add a room in that time, which gets no longer than the others.
- A NOW that first shows during an unasked trip waits its full twenty minutes, if his limit allows.
  Keys that come over twenty minutes after that trip's first then count as another round.
- An opening leaves a due round at once if the air outside is warmer than the room's, or is
  projected to be before any round could shut it. No round could in the next twenty minutes, even if
  he has begun this one.
- A room of a due round that falls silent is due again if it speaks in the round's time, and costs
  no new round. One that was silent all the while that the round was due isn't part of it.
- If he hasn't begun a round, and NOW shows for none of its rooms but for others, its time starts
  again.
- While a round is unfinished, he isn't asked to undo what it had him do, but to shut out warm air.
- Keys pressed within twenty minutes of a round's first are one round. He has finished it once
  nothing is due after his last key, and none of its rooms is silent. Unless p calls him, he then
  isn't sent out again inside those twenty minutes, even after a restart, or a slip that he takes
  back.
- An unasked key within those twenty minutes resumes a finished round that's within the limit.
  Whatever has become worth doing is then due at once, and costs no new round.
- Pressing the last key again within ten seconds takes it back. That costs no round, and leaves the
  rounds as they were before the slip.
- Shutting a room before warm air comes in takes priority over any airing. If no round is left for
  it, the panel only says that warm air is coming in.
- These rules about rounds hold for the porter too, with his own limit and the end of his duty for
  bedtime.
- A due round goes when its man's hours end, even if it was waiting for a silent room. If he hadn't
  begun it, the other man may be called at once.
- Neither man is given a round inside the twenty minutes of the other's. Those run from its first
  key or its planned time, or from the present while it shows NOW and hasn't been begun. Two of the
  porter's own rounds are kept as far apart. For rule 16, the other man's round counts as finished.
- A porter's round counts for the night in which it began, and p marks one night, even if his hours
  are then edited. One night gives way to the next halfway through the caretaker's waking hours, so
  editing those can drop the mark.
- Pressing p twice in the middle of the porter's round finishes that round. The rest costs him
  another, unless he presses a room's key in its twenty minutes.
- A room was "left for the porter" if it's open, and its next change was to be in a round of his. A
  silent room has no next change, so p resumes no round for it.
- A later round "could shut" a room only if it can be set for before the air outside is projected to
  turn warm, whatever else is planned.
- A NOW that rule 14 or 16 calls is like any other, and other rooms may join it. A forecast or the
  end of its twenty minutes lets it go, but he's called again at once if the rule still holds.
- A NOW that p calls waits its full twenty minutes even in a round that he has begun, if his limit
  allows. Keys that come over twenty minutes after that round's first then count as another.
- A silent room keeps a round unfinished only until its do-not-disturb hours begin.
- Taking back a slip that was made just before p doesn't take back p's call.
- No round is held back for an open room while it's silent, so either man's last round may be spent
  without it.
- There's no advice until a forecast has been entered. One that's over a day old, or dated over a
  day ahead, is flagged and still used.
- A past day runs from midnight UTC, and its 06:00 and 15:00 are by the wall clock. It's held
  against the latest forecast by its readings at whole ten minutes. Days that were like the forecast
  still aren't used if they average to a swing of under 2°.
- A gap in the thermometer outside a room begins the walls' first hour too, as one in its own does.
  A reading from under a minute before that gap ends, or before a first start, counts as the first.
- Every room is taken to be shut when the panel first runs, and rooms aren't learned from readings
  before then. Until it has learned a room, the panel advises from a guess, and its chart says so.
- A line of the log is skipped and reported if it's malformed, names no thermometer of the house, is
  outside -60 to 70 °C, or is dated over a minute ahead. One that's dated so far ahead also silences
  its thermometer until its next good line, since the earlier dates can't be trusted.
- The clocks are trusted, but for such a line. A key that's pressed on the wrong date isn't counted
  today, and one that's over two weeks fast loses the day's count, though no open room. The last
  readings of a logger that was ahead look fresh if the panel restarts just as their date comes
  round.
- Keys that are over two weeks old are forgotten when the next is pressed.
- If the diary can't be saved, the panel says so, carries on and tries again each second. It won't
  start on a damaged diary, or on a folder that another panel is using.
