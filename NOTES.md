# Notes

## Rules that always hold
### Who may see and do what
- A visitor can read how to play, practice, join and sign in.
- A member sees the names of their own friends, and of the people in their own duels. Staff and admins look after accounts and see email addresses, but see no more of a duel than any other member does.
- Nobody becomes your friend unless one of you opens the other's link and agrees. Friendship goes both ways, and either of you can end it.
- Anyone who is signed in can host. A host can only pair two different people, each of whom is their friend or themselves.
- Only its host and its two players can see a duel or call it off. Only the players make or accept offers, give up, or claim the win.
- Only the toddler sees how drowsy each treat makes them. Only the parent sees their patience. Nobody sees the point at which sleep comes. That stays so however the duel ends, and nobody can tell whether a number that isn't theirs is the same as in another duel.

### The duel
- A duel's people and its secret numbers never change. However it ends, it never changes afterward.
- The players take turns to make offers, and the toddler makes the first. Nobody can change or withdraw one.
- An offer can be accepted only while it's the latest one, only once, and only by the player who didn't make it. Only an accepted offer uses time or earns points.
- Treats take effect in their listed order, and none is given after the one that ends the duel. After each one, both lose if patience has run out. If not, the parent wins if the toddler is asleep. If not, the toddler wins if that was the tenth treat.
- Each player starts with three vetoes, and never gets one back. A counter-offer spends one unless it's refused, and nothing else does.
- A player who has no veto left can't counter, and is offered only one or two treats. Nothing is ever accepted for them.
- The player to move always has a move, and a new duel never needs more than 16 offers.
- In a duel from before vetoes, past counter-offers count, down to no veto left, and the open offer stands whatever its size.

### Leaving a duel
A duel is *under way* once each player has made a move, by offering or accepting.

- Nobody wins or loses a duel in which they haven't moved. Once it's under way, a player can't walk out of it without losing, unless they've been kept waiting for a day.
- There are just two ways to win other than by treats, in a duel that's under way and hasn't ended. Either player may give up, whoever's turn it is, and the other wins. Or a player may claim the win, once it's the other's move and 72 hours or more have passed since the last move. Either way no treat is given, an open offer lapses, and the toddler keeps their points.
- Calling off scores nothing, and is refused unless:
  - you're the host and don't play;
  - you're a player who isn't the host, and the duel isn't under way; or
  - you're a player, it's the other's move, and 24 hours or more have passed since the last move, or since the start if there's been none.
- A late player can move or give up until a claim arrives. A claim or a calling-off that's no longer allowed when it arrives is refused, and changes nothing.

### Trying the ending again
- A try starts at a point that the duel really reached, just before your own last offer or acceptance, and goes on by the usual rules. You keep your role and your own numbers, and Teddy takes the other seat. It never changes the real duel, or anyone's scores.
- A try tells you nothing that your screen of the real duel didn't, and what it says about the sleep point is true of that try. As in a real duel, its chance of sleep is the chance that the bundle's yawns reach the sleep point, whether or not a meltdown would come first.

### What the screens show
- A name never changes how the words around it read.
- From 320 pixels wide up, no name that's allowed makes the page scroll sideways, and no number is split.
- An offer is only ever sent in the order that its maker saw.

## Other rules
### Treats and offers
- There are three stories, three songs and three sips, and everyone knows how many minutes each takes. The stories cause 3, 6 and 9 yawns, the songs 2, 4 and 7, and the sips 1, 3 and 5. Which treat has which is shuffled for each duel.
- Patience is dealt from 24 to 36 minutes, and the sleep point from 32 to 44 yawns. Both ranges are public. Reaching the number is enough: with 30 minutes, the treat that reaches minute 30 loses the game for both.
- Each treat earns the toddler a point, apart from one that ends in sleep or a meltdown.
- A bundle has one to four different treats, and each treat can be given twice in a duel. An offer may have a remark of up to 80 characters.
- Whoever accepts an offer makes the next one. An offer is refused if the duel has moved on since its maker's screen showed it.

### A duel's screen
- A treat that's been moved but not dropped counts where it's shown, in the forecast and in the offer. A click anywhere else leaves it there, and Escape or Tab puts it back. A bundle that hasn't been sent is forgotten on a reload, or on leaving the screen.
- All three people see each player's vetoes until the duel ends. The screen says what a counter-offer costs, whether it's your last, and when your offer can't be turned down. It lets you pick only what you may offer, and says why if you can't counter.
- The screen offers giving up, calling off and claiming the win only when you may, and asks first, saying what it costs. If you can't leave yet, it says when you can. It then names whoever called the duel off, gave up or never came back.
- In a duel that's under way, 24 hours after the last move, both players are told from when the win can be claimed, there and in their list of duels. A host who doesn't play isn't told. Warnings and buttons appear by themselves, by the server's clock.
- A duel's tab says "Your move" in its title. In the background, it checks about twice a minute.
- The smallest phone on which the vetoes, the open offer and Accept are sure to be in view without scrolling has 375 by 830 pixels for the page. That allows for four treats, a remark of 80 Ws, the warning of a claim, and names as long as "Christopher". A shorter offer fits a smaller phone, and longer names can take scrolling.
- On a phone, Send offer stays in view while treats are being picked, and an offer that comes while you're further down is scrolled into view. "Try the ending again" and the rematch both fit without scrolling sideways.

### Hosting and scores
- Starting a duel that has the same parent and toddler as one that you're already in opens that one. A rematch swaps the roles, and takes someone who could host it.
- A host can't start another duel once 500 of theirs have been started or played that day, which ends at midnight UTC. Nothing else that a member asks of the server is limited.
- No duel is ever deleted, and the first screen lists all of a member's duels that are going on.
- Your scores count the latest 200 duels that were won or lost, among those that you played or hosted. Players are ranked by wins, then by fewest meltdowns, then by points, and then by name, whatever its case. A duel that was given up or claimed counts as won and lost, with no meltdown, and the lists of results say who gave up or never came back.

### Friends and names
- Removing a friend ends your link, even if they've just left, so that they can't come back by it. You can still come back by theirs, and your duels with them stay.
- A disabled member's link doesn't work until they're enabled again. They can still be paired and have the win claimed from them, and nobody is told why they never move.
- Among your present friends who have the same name, the first to become your friend stays "Sam". Later ones are "Sam (2)", "Sam (3)" and so on, skipping any label that's another friend's real name. Names that differ only in their spaces, or in how an accent was typed, count as the same, but "sam" and "Sam" don't.
- A name is saved as it was typed, and shown without the invisible characters that force a direction. One in a script such as Hebrew or Arabic reads from right to left.
- A long name wraps, or is cut short in the top bar, the vetoes, the host's form and a wide sticker chart. A single letter of more than 10 characters, such as a long chain of joined emoji, is shown as "…", since it can't wrap.

### Practice and tries
- A practice isn't saved or scored, it can't be given up or claimed, and a reload ends it. Teddy accepts a deal that suits him even when he has a veto, and never calls a duel off.
- Only the players of a real duel that was won or lost have "Try the ending again", however long ago it was. A try is a practice that names the real players, replaces any other without asking, and is hidden once your session ends. When it's over, the same button goes back to the same point, while Start over and Swap roles lead to an ordinary practice. In a duel from before vetoes, the counter-offers up to that point count, so your last move may no longer be allowed.
- Each try deals Teddy's number and the sleep point again, as its screen says, among those with which the whole night would have gone as it did. A toddler's range of sleep, gauge and chances then count only the sleep points that fit, each as likely as the others, and the screen gives the point if just one does.
