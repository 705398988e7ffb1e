# Notes

The caretaker is "you" here, as in README.md, which explains rounds, NOW, silence and the porter.

## Rules that must always hold
1. You're never told to air a room while the air that it would let in is warmer than its own.
2. You're never given a round in your sleeping hours, nor more rounds in a day than your limit,
   counting those that you've made.
3. You get no advice for a room while its thermometer, or the one outside its shutters, is silent.
4. The panel doesn't forget which rooms are open or how many rounds were made, even after a power
   cut. Every round counts for exactly one man.
5. If you follow the advice, the guests come back to cooler bedrooms than if you'd left them shut.
6. Once you're told NOW, the round waits twenty minutes for you, and a thermometer that falls silent
   and comes back doesn't cost you the rest of it. It gives way to the other rules here, and to a
   new forecast, a press of p or a restart.
7. Until bedtime, you're called to shut any open room that no later round could shut in time, unless
   your limit, silence or its do-not-disturb hours forbid it. A round that you've finished forbids
   it too, unless p has just taken away the porter for whom the room was left.
8. Nobody is told to open or shut a room in its do-not-disturb hours. None of its rounds is set
   under twenty minutes before them, except for a shutting under rule 7.
9. You're never sent out to open a room that the panel plans to shut within twenty minutes.
10. The porter is never sent out off duty, on a night that he's away, past his limit, or to a room
    that isn't his. No room is left for him to shut unless he can be sent to shut it. Every rule
    about your rounds holds for his too, with his own limit, and the end of his duty for bedtime.
11. The screen fits 80 by 24 with five rooms, though a long round or advice may be cut short.

## Other rules

### Planning
- Rule 1 allows no warm air at all. A room that no porter can reach stays shut all night if the air
  outside is still warmer at bedtime, or will be warmer again before you wake, even if airing would
  cool it on balance. Nor is a room opened before its do-not-disturb hours, if the air would turn
  warm before a round could shut it again.
- Shutting a room before warm air comes in takes priority over any airing. If no round is left for
  it, the panel only says that warm air is coming in.
- Rounds are set for whole ten minutes, at least twenty before bedtime, except under rule 7.
- A later round "could shut" a room only if it can be set for before the air outside is projected to
  turn warm, whatever else is planned.
- No round is held back for an open room while it's silent, so either man's last round may be spent
  without it.

### Counting rounds
- A trip that the panel didn't ask for counts toward the limit. If it takes you past the limit,
  you're asked for no other room.
- You're asked for the rest of a round only if it's yours, and counts for the present day.
- You've finished a round once nothing is due after your last key, and none of its rooms is silent.
  A silent room keeps it unfinished only until that room's do-not-disturb hours begin. A finished
  round stays finished through a restart, or a slip that you take back.
- An unasked key in a finished round's twenty minutes resumes it, if it's within the limit. Whatever
  has become worth doing is then due at once, and costs no new round.
- Pressing the last key again within ten seconds takes it back. That costs no round, and leaves the
  rounds as they were before the slip, except that a call which p has made since then stands. A
  restart picks up the due round, but forgets how it stood before a slip.

### The round that's due
- Each room of a round that shows NOW stays due until you press its key, or the round's time is up.
  Then the panel plans afresh. A room that joins the round gets no longer than the others.
- A NOW that first shows between whole ten minutes counts as set for the earlier of them. So at
  20:42 it may have a room whose hours begin at 21:00, or open one that's to be shut at 21:20. From
  20:50 the first of those joins no round, even one that's due or under way, except under rule 7.
- A NOW that first shows during an unasked trip, or that p calls in a round that you've begun, waits
  its full twenty minutes, if your limit allows.
- If you haven't begun a round, and NOW shows for none of its rooms but for others, its time starts
  again.
- An opening leaves a due round at once if the air outside is warmer than the room's, or is
  projected to be before any round could shut it. No round could in the next twenty minutes, even if
  you've begun this one.
- A room that falls silent stays in its round through a forecast or p, and costs no new round when
  it speaks. One that was silent all the while that the round was due isn't part of it.
- While a round is unfinished, you aren't asked to undo what it had you do, except to shut out warm
  air.
- A NOW under rule 7 is like any other, and other rooms may join it. A forecast or the end of its
  twenty minutes lets it go, but you're called again at once if the rule still holds.

### The porter
- A due round goes when its man's hours end, even if it was waiting for a silent room. If he hadn't
  begun it, the other man may be called at once.
- The twenty minutes that keep the two men's rounds apart run from a round's first key or its
  planned time, or from the present while it shows NOW and hasn't been begun. Two of the porter's
  own rounds are kept as far apart. For rule 7, the other man's round counts as finished.
- A round stays its own man's and its own night's, and p marks one night, even if the porter's hours
  are then edited. One night gives way to the next halfway through your waking hours, so a duty is
  all one night.
- Pressing p twice in the middle of the porter's round finishes that round. The rest costs him
  another, unless he presses a room's key in its twenty minutes.
- A room was "left for the porter" if it's open, and its next change was to be in a round of his. A
  silent room has no next change, so p resumes no round for it.

### Readings, forecasts and the diary
- A forecast that's over a day old, or dated over a day ahead, is flagged and still used.
- A past day runs from midnight UTC, and its 06:00 and 15:00 are by the wall clock. It's held
  against the latest forecast by its readings at whole ten minutes. Days that were like the forecast
  still aren't used if they average to a swing of under 2°.
- A gap in the thermometer outside a room begins the walls' first hour too, as one in its own does.
  A reading from under a minute before that gap ends, or before a first start, counts as the first.
- Every room is taken to be shut when the panel first runs, and rooms aren't learned from readings
  before then. Until it has learned a room, the panel advises from a guess, and its chart says so.
- A line of the log is skipped, and reported for ten minutes, if it's malformed, names no
  thermometer of the house, is outside -60 to 70 °C, or is dated over a minute ahead. One that's
  dated so far ahead silences its thermometer until its next good line, since the earlier dates
  can't be trusted. An empty line is passed over.
- The clocks are trusted, but for such a line. A key that's pressed on the wrong date isn't counted
  today, and one that's over two weeks fast loses the day's count, though no open room. The last
  readings of a logger that was ahead look fresh if the panel restarts just as their date comes
  round.
- Keys that are over two weeks old are forgotten when the next is pressed.
- If the diary can't be saved, the panel says so, carries on and tries again each second. It won't
  start on a damaged diary, or on a folder that another panel is using.
