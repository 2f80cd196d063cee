# Notes

## Open questions
The brief leaves these open. Each has the answer that the app gives today.

- **Who is the host?** Anyone who is signed in. They pair two of their friends, or take one of the seats themselves, since a host sees no secrets.
- **Has patience run out at the limit, or only past it?** At the limit: with 30 minutes of patience, the treat that reaches minute 30 loses the game for both.
- **When is sleep "early"?** On any treat up to and including the tenth.
- **How much drowsiness is sleep?** A number that's dealt for each duel, and that nobody sees. Its range is public. If the toddler knew it, they'd never agree to the treat that puts them to sleep, and the parent could never win.
- **Does the parent choose their limit?** No, it's dealt, or they'd always choose the highest.
- **Are the secrets shown once the duel is over?** No. The brief makes no exception.
- **What if they never agree?** Haggling takes no time, since the brief only charges for accepted bundles. Either player or the host can call a duel off, and then nobody wins or loses.
- **May a player call a duel off to dodge a loss, or to get a better deal?** Yes, at any time, and it costs nothing. So a parent who hosts can start over until their patience is 36, and nobody ever has to lose. The other player sees who called it off. The alternative is to count it as a forfeit, or to need both players' consent.
- **Can someone who ends a friendship come back by the other's link?** Yes, until its owner replaces it. Only the link of the one who does the removing ends. Ending both would let anyone who has your link cancel it.
- **How much may one member ask of the server?** They may host 500 duels a day, which is enough for a class of 32 to all meet. Nothing else is limited, and no duel is ever deleted. So many accounts together can still fill the server, or put one person in thousands of duels, which their first screen lists in full. One account can also fill the log with requests. The alternatives are to join by invitation only, to delete old duels, and to set `calls_per_tenant_per_second`.
- **May two people have the same name?** Yes, and the lists of friends and the host's form then show nothing to tell them apart.
- **What becomes of a disabled member's link and friendships?** Their link doesn't work until they're enabled again. Their friendships stay, so they can still be paired, and nobody is told why they never move. Refusing that pairing would tell their friends that they've been disabled.

## Rules that always hold
### Who may see and do what
- A visitor can read how to play, practice, join and sign in.
- A member sees the names of their own friends, and of the people in their own duels.
- Nobody becomes your friend unless one of you opens the other's link and agrees. Friendship goes both ways, and either of you can end it.
- A host can only pair two different people, each of whom is their friend or themselves.
- Only its host and its two players can see a duel or call it off. Only the players make or accept offers.
- Only the toddler sees how drowsy each treat makes them. Only the parent sees their patience. Nobody sees the point at which sleep comes.
- Staff and admins look after accounts, and see email addresses. They see no more of a duel than any other member does.

### The duel
- A duel's people and its secret numbers never change.
- The players take turns to make offers, and the toddler makes the first.
- An offer can be accepted only while it's the latest one, only once, and only by the player who didn't make it.
- Nobody can change or withdraw an offer.
- Only an accepted offer uses time or earns points.
- Treats take effect in their listed order. After each one, both lose if patience has run out. If not, the parent wins if the toddler is asleep. If not, the toddler wins if that was the tenth treat.
- No treat is given after the one that ends the duel, and a duel that has ended never changes.

## Other rules
- There are three stories, three songs and three sips, and everyone knows how many minutes each takes.
- Drowsiness is counted in yawns. The stories cause 3, 6 and 9, the songs 2, 4 and 7, and the sips 1, 3 and 5. Which treat has which is shuffled for each duel.
- Patience is dealt from 24 to 36 minutes. The toddler falls asleep on reaching a number that's dealt from 32 to 44 yawns.
- A bundle has one to four different treats, and each treat can be given twice in a duel. An offer may have a remark of up to 80 characters.
- A bundle that hasn't been sent is forgotten on a reload, or on leaving the duel's screen.
- A counter-offer turns down the latest offer. Whoever accepts an offer makes the next one.
- An offer is refused if the duel has moved on since its maker's screen showed it.
- A duel has at most 60 offers, and no deadline. Once the offers are used up, it can only be called off.
- Each treat earns the toddler a point, apart from one that ends in sleep or a meltdown.
- Starting a duel that has the same parent and toddler as one that you're already in opens that one.
- A host can't start another duel once 500 of theirs have been started or played that day, which ends at midnight UTC. Those that are going on still open and play.
- A duel's tab says "Your move" in its title. In the background, it checks about twice a minute.
- A rematch swaps the roles, and takes someone who could host it.
- Removing a friend ends your link too, even if they've just left, so that they can't come back by it. Your duels with them stay.
- Your scores count the latest 200 duels that were won or lost, among those that you played or hosted, and list the latest 200 that have ended. Players are ranked by wins, then by fewest meltdowns, and then by points. A duel that was called off is listed, but makes no difference to the standings.
- A practice duel is played in the page. It isn't saved or scored, and a reload ends it. Teddy calls it off if the offers are used up.
