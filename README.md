# Just One More Story

A bedtime bargaining duel. A host pairs two friends as parent and toddler, and they take turns to offer bundles of stories, songs and sips of water. Only the toddler knows how drowsy each treat makes them, and only the parent knows how much patience is left. The parent wins if the toddler falls asleep, the toddler wins with ten treats awake, and both lose if patience runs out. Each player has three vetoes, and a counter-offer spends one, so every duel comes to an end. Once both have moved, either can give up, or claim the win from one who stays away for 72 hours. Once it's won or lost, either can try the ending again in practice, from just before their own last move.

    stet run --watch    # serves it at http://127.0.0.1:8081, with no settings. It needs Node 22.15 or later
    stet test           # checks the code and runs its tests
    stet prove          # proves the claims
    stet accept         # records the saved types, after they change

Create an account with the code that's mailed to you, which the server prints if it has no mail settings. Send someone your link from Friends, and host a duel. To try it alone, Practice has a computer opponent, and needs no account.

## Limits
- A chance of sleep is the chance that the bundle's yawns reach the sleep point, and doesn't allow for a meltdown coming first. So a screen can say "Sure to be asleep" of an offer that ends in a meltdown, in a real duel or in a try.
- Two people with the same name are numbered only in Friends and in the host's form, and not if their names differ by an invisible character.
- Duels that were called off can push played ones off the list of past duels, which has the latest 200.
- A rematch can be started twice, once by a player and once by a host who doesn't play.

## What's proved
A *move* is making an offer or accepting one, and a duel is *under way* once each player has moved. Its three *secrets* are the drowsiness of each treat, the parent's patience, and the point at which sleep comes.

For every change that the server saves, even by code that's added later (src/state.stet, src/fair_play.stet). Each of these is also checked as the change is saved.
- The players take turns to make offers, and nobody changes or withdraws one.
- No offer has a treat twice, or one that has already been given twice.
- Nobody counters again after three counter-offers. An offer to a player who has made three has only one or two treats.
- Only the latest offer can be accepted, and only by the player who didn't make it.
- Only accepting an offer gives treats. They're given in their listed order, until one ends the duel. The duel's own secrets decide when that is, and how it ends.
- A duel is only won or lost by its treats, by giving up or by claiming the win.
- Only its host and its players can change a duel or call it off. A duel that's called off names who did it.
- A player gives up only for themselves, and nobody wins or loses a duel in which they haven't moved.
- A player loses by absence only in a duel that's under way, after 72 hours or more on their own move, and by the other player's claim.
- A duel is only called off in the three cases that NOTES.md lists. So once it's under way, a player can't end it unscored unless they've been kept waiting for 24 hours. Only a move restarts the 24 or the 72 hours.
- Every duel has its three secrets. The drowsiness belongs to the toddler, the patience to the parent, and the sleep point to nobody.
- A duel's people and secrets never change, and nor does a duel that has ended.
- A host pairs only their friends or themselves, and starts at most 500 duels in a day.
- Friendship goes both ways, and nobody makes or ends one between two other people. Nobody befriends a disabled member.
- Only you can change your link for making friends, and removing a friend ends it.
- Nobody else can change your name, apart from staff.

For the game's rules (share/, src/finishing.stet):
- The minutes and the yawns are the sums over the treats that were given. Each of those earns a point, apart from one that ends in sleep or a meltdown.
- After each treat, patience is checked before sleep, and sleep before victory.
- Each player starts with three vetoes. A counter-offer spends one that its maker has, and no other offer, refused offer or acceptance changes anyone's.
- Whatever moves are tried, in whatever order, a new duel has at most 16 offers.
- A duel never goes on past its tenth treat. Until it ends, the player whose turn it is can always offer or accept, and nobody else counts as having the move.
- Nobody wins by treats once patience has run out, and the toddler only wins by treats with ten of them, awake.
- The chance of sleep comes to 0% only if a bundle reaches none of the sleep points that are left, and to 100% only if it reaches them all. The percentages between are only tested.
- Giving up or claiming the win gives no treat, leaves no offer open and keeps the toddler's points.

For trying the ending again (share/rewind.stet, src/rewinding.stet, site/src/retry.stet):
- Both players of a duel that was won or lost can have a try. Nobody else can, and no other duel has one.
- A try starts on your move, with the duel exactly as it stood before your last move. For a duel from before vetoes, only that it starts on your move is proved.
- A try keeps your own secret. The other two are dealt again until they fit, which means that the real duel's treats would have had the same result. The fit is checked on every deal. That a deal which fits is found is only tested.
- The sleep points that a toddler's try counts include the one that was dealt, and none that the night's yawns rule out. The parent's try counts all of 32 to 44. That every point which fits is counted, and that each is dealt as often, is only tested.
- A try can't change the real duel, since no duel that has ended ever changes. Setting up its starting point and its numbers calls no server. That the button and the play that follows leave everyone's scores alone is only tested.

For what people ask of the server (src/moves.stet, src/hosting.stet, src/duels.stet, src/friends.stet, src/access.stet):
- You can offer, accept, give up, claim the win or call off exactly when the rules allow it. The same goes for starting a duel, while you're under the day's limit.
- An offer is saved as it was sent, and a new duel has the parent and the toddler that were asked for.
- The server tells a duel's screen that you may give up, claim the win or call off exactly when you may. Once a duel that's under way has had no move for 24 hours, it also tells both players' screens from when the win can be claimed.
- A duel is shown to its host and its players, and refused to anyone else. The lookups behind your lists and scores find only duels that you're in.
- A friendship is only made by sending a link's code, which makes you the friend of that link's owner and of nobody else. Either of you can end the friendship, which ends the link of whoever does so.

For the secrets (src/secrecy.stet, src/main.stet, src/access.stet, package.stet):
- The server opens a saved secret for only three things: to show it to its owner, to judge an offer that's been accepted, and to check that judgment as it's saved.
- The secret that a player is sent is the one by which the duel is judged.
- What the server tells you about a duel, on its screen, in your lists or in your scores, doesn't depend on a secret that isn't yours, apart from how the play has gone.
- Starting a duel, offering, accepting, giving up, claiming the win and calling off each get the same answer, whatever the secrets are. The secrets decide only how many of an accepted offer's treats are given, and how the duel ends.
- So play still gives clues, as it's meant to: a meltdown at minute 26 says that patience was 26 or less.

### Where the proofs stop
- They trust Stet's store, and that sign-in finds the right user. They say nothing of a call that panics, of timing, or of the logs and the data folder.
- They don't cover what the page shows, or what its buttons do. The rules for a try run in the page, and Stet's pages are experimental.
- The proofs of secrecy cover the exports that src/secrecy.stet names. Other code can't open someone else's secret, or seal a guess to compare with it. It could still compare two saved secrets with `==`, or learn one by trying moves on a copy of the data, through the store's rules or from within src/moves.stet. Two tests try every route as the host and as the other player. One of them fails if a route tells whether a secret is the same as in the last duel, or in another that's going on. They use only four pairs of deals, so they can miss other such leaks.
- Code in src/state.stet itself could make a friendship with no code, since the store's rule only asks that the new friend has a link and isn't disabled. The access test looks for a route that does.
- Nothing ends a duel by itself, so one goes on until somebody acts. The warning is only on the page, so a player who never opens it can lose without having seen it. Time during which the server was down counts toward the 24 and the 72 hours.
- The limit of 16 offers is proved of the game's moves, which are all that the server's exports make. It isn't one of the store's rules, since older duels can have more.
- A host who doesn't play can call a duel off at any time, even as a favor to a player.
- Rows that another release saved are only checked as the server starts, and only for one-way friendships and for a duel's secrets being missing or someone else's.
- The day's limit counts a host's duels by an index. That each duel is in that index is only tested.
- A bundle's size and a remark's length are checked as each request is read.

## What's only tested
Everything else, including:
- **Secrets:** the shuffle of the drowsiness, and that no dealt number gives away another.
- **Access:** accounts, that outsiders can't tell that a duel exists, and that a disabled player is shut out.
- **Lists and scores:** that the lists leave no duel out, how the scores are counted, and who wins there after a giving-up or a claim.
- **Hosting and friends:** reopening a duel that's already going, and the labels of friends who have the same name.
- **Waiting:** the time that a screen gives for calling off, the warning in the list of duels, and that warnings and buttons appear by themselves.
- **Practice:** Teddy, that the screens begin a try from the proved point and numbers and show its sleep points, and that a try is hidden once its session ends.
- **The screens:** that an offer is sent in the order that's shown, and that long names and large numbers fit. Layout is tested in Chromium, with the fonts that it has. That a name doesn't turn the words around it is tested against a model of how browsers order text.

The tests include stale screens, moves at the same time, lost replies, crashes and restarts.

## Finding your way
NOTES.md has the rules. share/ is the game, which the server and the practice screen both use. src/ is the server, where state.stet has the data and access.stet says who may do what. The page starts in site/src/app.stet.

The page uses Stet's look, data_table, sortable, dialog, toasts, avatar, icons and relative_time. It leaves out combobox, since a plain select is quicker for choosing among a few friends.

Nobody has to be in charge. If you add an admin (below), they give roles, and admins can demote or disable each other. Staff can invite members and disable them.

## Putting it online
Stet's pages are experimental.

For a hosting service, run `stet release --verify --target x86_64-linux-gnu` and then `stet deploy docker`, which adds a Dockerfile and out/backup. Ship everything in out/, and give it these settings. `stet doc DEPLOY BACKUPS` has the rest.
- HOST=0.0.0.0 serves other machines, and PORT is 8080 by default. HOSTS lists the names that people call it by, separated by commas, such as notes.example.com or a router's nas.lan or nas.fritz.box. The server refuses any other, apart from an address or a local name such as localhost.
- STET_BEHIND_PROXY=https says that a proxy in front of it handles TLS. With no proxy, as on a local network, set it to `none`. Passwords and cookies then travel unencrypted.
- DATA is the folder that it saves in, which has to be on a disk that lasts. After the first start, set DATA_THERE=1, so that it won't start empty if that disk is missing. Back it up with `out/backup --from FOLDER --to NEW_FOLDER`, and never with cp.
- ADMIN_EMAIL and ADMIN_PASSWORD add an admin. Use an address that's yours, since its mail can reset the password. If no admin can sign in, a new address adds another.
- SMTP is the mail relay's HOST:PORT, and SMTP_LOGIN is user:password@HOST if it needs a login. MAIL_FROM is the sender's address, and SITE_URL is where a mail's links lead.
