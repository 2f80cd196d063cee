# Reviews

## 2027-01-08, of 8865b59
There are two small bugs, both in how names are shown. I found no wrong verdict or score, no leaked secret, no lost data and no panic.

### Bugs
1. **Two friends can still both show as "Sam".**
   - Input: Eve befriends "Sam", and then someone whose name is "Sam" followed by a zero-width space (U+200B), as pasted text can be. She opens Friends.
   - Right: "Sam" and "Sam (2)". NOTES.md says that names that differ only in their spaces count as the same, since they look it. An ordinary or a no-break space does get a number, and a name that's only U+200B is refused as blank.
   - Seen: two rows that both read "Sam", with the same avatar, so she can't tell which she's removing.
2. **A long name makes "Latest results" unreadable on a phone.**
   - Input: "Alexandra Richardson-Whitfield" gives up a duel, and opens the first screen at 320 by 800.
   - Right: a link to the duel that can be read, with nothing off the screen. Names may have 100 characters, and the duel's own screen copes with that.
   - Seen: the link is 13 pixels wide and 576 tall, with one or two letters on each line. At 390, "María Fernanda de la Cruz Rodríguez" gets 46 pixels, and breaks in the middle of words. With 100 Ws, the other player's first screen also scrolls sideways, by 934 pixels.
   - The invitation's "Be friends with …" button has the same trouble. With María's name it sticks out of its card at 390, and the page scrolls sideways by 84 pixels at 320.

### For the owner to decide
I tried each of these, and the program did as NOTES.md or README.md says. Each could still hurt someone.
- **A try's "chance of sleep" isn't the chance in that try.** Tod fell asleep at 34 yawns. His try says "23% chance of sleep by 34 yawns" of the same offer, as his screen did that night. He fell asleep in eight tries out of eight, and always will, since the numbers are dealt to fit the night. This goes with the open question in NOTES.md.
- **A friend can bury your past duels.** Eve started and called off 200 duels between Pat and Tod, in about a second. Tod's chart stayed, but his list then had only those. So no screen led to any duel that he'd played, or to its "Try the ending again".
- **You can lose by absence when you couldn't have moved.** With the server down for 73 hours, Tod claimed the win as soon as it was back. Pat never saw a warning, since that's only on the page.
- **Namesakes aren't numbered in duels or scores.** A duel ended with "Sam gave up. Sam wins!", and the chart had two rows called "Sam".
- **A try of a duel from before vetoes may leave nothing to try.** After 20 counter-offers and a meltdown, the toddler's try had only Accept, which was the same meltdown.

These are as earlier tickets asked, so they're only a reminder:
- A host who doesn't play can call off a duel that's under way, which saves a player from losing.
- The win can be claimed from a disabled player, who can't sign in to move.
- Someone who ends a friendship can come back by the other's link.
- Only hosting is limited. One member replaced their link 20,000 times in 15 seconds, which added 6 MB to the data folder and 10 MB of memory.

### What I tried
- **The built server, against a model of my own:** 230 random duels, with 12,728 allowed and forbidden moves by the players, the host, a stranger and an admin, and odd remarks and numbers. Every duel matched after every move, and so did the chart past its 200th duel.
- **Repeats and restarts:** 40 races each to start a duel and to answer an offer, the same request sent four times at once, and a kill and restart.
- **An upgrade** from ff13fff, with an ended duel and one of 60 offers. Both read the same afterward, and each player's try of each played to its end.
- **Tries, in Chromium:** 78 tries of those random duels all started where my model did, and accepting the last offer again gave the real ending. Also double clicks, being offline, Back after signing out, and someone else signing in from another tab.
- **The page:** hidden tabs, Back with a dialog open, a remark left unsent, markup and blank characters in names, and long names at phone size.
- **Time, in scenes:** the 72 hours ending while the tab is open, hidden or offline, or the server is down, and the 24 while it's hidden.
