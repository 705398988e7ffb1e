# Notes

## Open questions about the spec
- **How do the thermometers reach the panel?** The spec doesn't say. Here a logger appends their
  readings to a text file, and the panel follows it.
- **Is an airing ruled out if the air would turn warmer only near its end?** Here it is, since the
  spec says "never". So a caretaker who sleeps until the street is hot isn't told to leave the
  street's rooms open overnight, even though that would cool them on balance.
- **Does a trip that the panel didn't ask for count toward the daily limit?** Here it does, since the
  limit is there to spare his legs.
- **When does the limit's day begin?** Here it's when he wakes, so that a round after midnight
  belongs to the evening before.

## Rules that must always hold
1. I'm never told to air a room while the air that it would let in is warmer than its own.
2. I'm never given a round in my sleeping hours.
3. I'm never given more rounds in a day than my limit, counting those that I've made.
4. I get no advice for a room while its thermometer, or the one outside its shutters, is silent.
5. The panel doesn't forget which rooms I opened or how many rounds I made, even after a power cut.
6. If I follow the advice, the guests come back to cooler bedrooms than if I'd left them shut.
