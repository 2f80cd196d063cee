# Reviews

## 2027-01-08, of 8865b59
There are two small bugs, both in how names are shown. I found no wrong verdict or score, no leaked secret, no lost data and no panic.

### Bugs
1. **Two friends can still both show as "Sam".**
   - Input: Eve befriends "Sam", and then someone whose name is "Sam" followed by a zero-width space (U+200B), as pasted text can be. She opens Friends.
   - Right: "Sam" and "Sam (2)". NOTES.md says that names that differ only in their spaces count as the same, since they look it. An ordinary or a no-break space does get a number, and a name that's only U+200B is refused as blank.
   - Seen: two rows that both read "Sam", with the same avatar, so she can't tell which she's removing.
2. **A long name makes "Latest results" unreadable on a phone.**
   - Input: "Alexandra Richardson-Whitfield" gives up a duel, and opens the first screen at 320 by 800.
   - Right: a link to the duel that can be read, with nothing off the screen. Names may have 100 characters, and the duel's own screen copes with that.
   - Seen: the link is 13 pixels wide and 576 tall, with one or two letters on each line. At 390, "María Fernanda de la Cruz Rodríguez" gets 46 pixels, and breaks in the middle of words. With 100 Ws, the other player's first screen also scrolls sideways, by 934 pixels.
   - The invitation's "Be friends with …" button has the same trouble. With María's name it sticks out of its card at 390, and the page scrolls sideways by 84 pixels at 320.

### For the owner to decide
I tried each of these, and the program did as NOTES.md or README.md says. Each could still hurt someone.
- **A try's "chance of sleep" isn't the chance in that try.** Tod fell asleep at 34 yawns. His try says "23% chance of sleep by 34 yawns" of the same offer, as his screen did that night. He fell asleep in eight tries out of eight, and always will, since the numbers are dealt to fit the night. This goes with the open question in NOTES.md.
- **A friend can bury your past duels.** Eve started and called off 200 duels between Pat and Tod, in about a second. Tod's chart stayed, but his list then had only those. So no screen led to any duel that he'd played, or to its "Try the ending again".
- **You can lose by absence when you couldn't have moved.** With the server down for 73 hours, Tod claimed the win as soon as it was back. Pat never saw a warning, since that's only on the page.
- **Namesakes aren't numbered in duels or scores.** A duel ended with "Sam gave up. Sam wins!", and the chart had two rows called "Sam".
- **A try of a duel from before vetoes may leave nothing to try.** After 20 counter-offers and a meltdown, the toddler's try had only Accept, which was the same meltdown.

These are as earlier tickets asked, so they're only a reminder:
- A host who doesn't play can call off a duel that's under way, which saves a player from losing.
- The win can be claimed from a disabled player, who can't sign in to move.
- Someone who ends a friendship can come back by the other's link.
- Only hosting is limited. One member replaced their link 20,000 times in 15 seconds, which added 6 MB to the data folder and 10 MB of memory.

### What I tried
- **The built server, against a model of my own:** 230 random duels, with 12,728 allowed and forbidden moves by the players, the host, a stranger and an admin, and odd remarks and numbers. Every duel matched after every move, and so did the chart past its 200th duel.
- **Repeats and restarts:** 40 races each to start a duel and to answer an offer, the same request sent four times at once, and a kill and restart.
- **An upgrade** from ff13fff, with an ended duel and one of 60 offers. Both read the same afterward, and each player's try of each played to its end.
- **Tries, in Chromium:** 78 tries of those random duels all started where my model did, and accepting the last offer again gave the real ending. Also double clicks, being offline, Back after signing out, and someone else signing in from another tab.
- **The page:** hidden tabs, Back with a dialog open, a remark left unsent, markup and blank characters in names, and long names at phone size.
- **Time, in scenes:** the 72 hours ending while the tab is open, hidden or offline, or the server is down, and the 24 while it's hidden.

## 2027-01-08, of d938be5
A second look at the same code, where the review above didn't go. There are three small bugs, all in what the page shows. I found no wrong verdict, no leak, no lost data and no panic. The two bugs above aren't mended yet.

### Bugs
1. **A player's name can turn the other player's sentences backward, including the warning that they're about to lose.**
   - Input: Eve's name is "Eve" followed by a right-to-left override (U+202E), which is invisible. She hosts herself as the parent against Tod. He offers, she counters, and he opens the duel 25 hours later.
   - Right: "Eve can claim the win from Thursday, March 4, 2027 at 9:00 AM, unless you move first." NOTES.md says that both players are told, and this is the only warning that he gets. A name shouldn't change the words around it.
   - Seen, in a scene's picture: "Eve.tsrif evom uoy sselnu ,MA 00:9 ta 7202 ,4 hcraM ,yadsruhT morf niw eht mialc nac", under the heading "Evedeb ot doT stup". Anyone can join with such a name. On the built server, U+202E followed by "Sam" ended a duel with "!sniw doT .pu evag maS".
2. **On a phone, the sticker chart can split a number of wins in two.**
   - Input: Pat wins 12 duels, and opens Scores on a phone that's 360 pixels wide.
   - Right: "12", in one piece.
   - Seen: ten stars and "1", with "2" alone on the next line, so it reads as 1 win or 2. It's whole at 320, 344, and 375 to 412, though the widths may depend on the font. In a desktop window of 390, with scroll bars, 27 split the same way.
3. **On a short phone, a long remark pushes Accept out of view.**
   - Input: Tod offers The Long Dragon, Wheels on the Bus, Twinkle, Twinkle and Grown-up Glass, saying "I promise this is really the very last one and then I will go right to sleep, ok". Pat opens the duel at 375 by 553, which is about what a small iPhone's browser leaves.
   - Right: NOTES.md says that on a phone the vetoes, the open offer and Accept are in view without scrolling, and gives no least size.
   - Seen: Accept is at 511 to 543, wholly behind the bottom bar, which starts at 497. It's also hidden at 360 by 560 and 320 by 568. Scrolling reaches it, and it fits with a short remark, or at 375 by 600.

### For the owner to decide
- **An offer can be sent in another order than the screen shows.** Tod clicked The Blue Cup's handle and pressed the left arrow twice, so his bundle read Cup, Dragon, Bus. He clicked Send offer without dropping it, and Dragon, Bus, Cup was saved, with no warning. A move only counts once it's dropped, but the order can decide a duel, and an offer can't be changed.
- **A rematch can be started twice.** After Hana's duel, Pat chose Swap roles and play again. Hana still had that button, and chose it too. Tod's list then had two cards that read exactly alike, and Pat and Hana were each waiting in a different duel. NOTES.md allows it, since Hana isn't in Pat's.
- **Teddy sometimes turns down a sure win.** As the toddler, with nine treats, he countered a tenth that made 21 minutes and 31 yawns, which no patience or sleep point could have stopped. That kind of thing happened twice in 2,000 games against himself.

### What I tried
- **Accounts, on the built server:** joining with an address that's taken or invited, odd addresses, staff acting on an invited admin, two admins disabling each other at once, a reset link after a change of password, 40 wrong passwords, and a request from another site.
- **Mail, through a relay of my own:** refused, deferred and stalled mails among good ones, and a restart while the relay was down. Every good one arrived.
- **Running it:** the admin's and the mail's settings, HOSTS with a proxy's headers, two servers on one folder, and a data file that was cut short, emptied or changed by one bit. It refused to start on each damaged file, and said why.
- **The page, in Chromium:** reordering by drag, clicks and keys, double clicks on Accept and in People, a duel or a session ending behind a dialog, a friend leaving while chosen in the host's form, sorting the scores, two time zones, eleven odd names, 500 duels on the first screen, and nine screens at widths from 320 to 960.
- **Not tried:** the Dockerfile and out/backup, since `stet deploy` needs a tool that this machine lacks.
