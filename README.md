# Just One More Story

Just One More Story is a bargaining game for two friends, played in a browser. One of you is a parent who wants the lights out, and the other is a toddler who wants just one more story. You take turns to offer bundles of stories, songs and sips of water, which are called treats.

Each of you has a secret. Only the toddler knows how many yawns each treat causes, and only the parent knows how many minutes their patience will last. The parent wins if the toddler falls asleep, and the toddler wins by collecting ten treats awake. If patience runs out first, there's a meltdown and you both lose.

## Play a first duel
You need Stet, and Node 22.15 or later. In this example you're Tod, the toddler, and your friend is Pat. You can play both parts on one computer.

1. Start the server from this folder, and open http://127.0.0.1:8081.

       stet run --watch

2. Click **Create an account**. Enter `tod@example.com`, the name `Tod` and a password such as `lights out at eight`, and click **Join**. No mail is sent, so look in the terminal for lines like these. Enter your code, and click **Join** again.

       mail: not sent, to "tod@example.com": "Your code to join"
       mail:   gsdv-kvun-uxg6

3. Go to **Friends**, click **Make a link**, and then click **Copy**.
4. Open that link in a private window or another browser, which will be Pat's. Create an account there in the same way, with `pat@example.com` and the name `Pat`. Then click **Be friends with Tod**.
5. As Tod, go to **Duels**. Choose Pat as the parent and yourself as the toddler, and click **Start bedtime**.
6. The toddler makes the first offer. Pick **The Blue Cup** and **Wheels on the Bus**, and click **Send offer**.
7. As Pat, go to **Duels**, open **Pat puts Tod to bed**, and click **Accept**. Both screens now show 2 of 10 treats collected and 4 minutes used, and it's Pat's turn to make an offer.

Keep bargaining until the night ends. You can turn an offer down by making a counter-offer, but that spends one of your three vetoes, so every duel comes to an end. Once you've both moved, either of you can give up, or claim the win if the other stays away for 72 hours. Afterward you can try the ending again against Teddy, the computer's player.

You can also host a duel between two friends and watch it. **Practice** lets you play Teddy with no account, and **Rules** explains the whole game.

## Limits
- A chance of sleep is the chance that the bundle's yawns reach the sleep point, and doesn't allow for a meltdown coming first. So a screen can say "Sure to be asleep" of an offer that ends in a meltdown, in a real duel or in a try.
- Two people with the same name are numbered only in Friends and in the host's form, and not if their names differ by an invisible character.
- Duels that were called off can push played ones off the list of past duels, which has the latest 200.
- A rematch can be started twice, once by a player and once by a host who doesn't play.
- Nothing ends a duel by itself. The warning of a claim is only on the page, so a player can lose without having seen it, and time during which the server was down counts toward the wait.
- A host who doesn't play can call a duel off at any time, even as a favor to a player.

## What's proved
- **Play is fair.** The players take turns, nobody changes an offer, and only the latest can be accepted, by the other player. Its treats are given in order, and after each one the duel's own secrets are checked for a meltdown, then sleep, then victory. A duel that has ended never changes.
- **Every duel can be finished.** The player whose turn it is always has a move, nobody counters without a veto, and a new duel has at most 16 offers.
- **Nobody walks out for free.** The server takes an offer, an acceptance, a giving-up, a claim or a calling-off exactly when the rules allow it. Once both players have moved, neither can end the duel unscored unless they've been kept waiting for 24 hours.
- **Secrets stay secret.** Only its host and its players are shown a duel. What the server tells you about it doesn't depend on a secret that isn't yours, apart from how the play has gone. So play still gives clues, as it's meant to.
- **Friends choose each other.** A friendship is only made by sending a link's code, and either friend can end it. A host pairs only their friends or themselves.
- **A try starts where the duel really stood,** just before your last move, and keeps your own secret. The other two secrets are dealt again, and each deal is checked to fit the real night.

The rules for what's saved are proved of every change, including any that's added later, and are checked again as it's saved.

### Where the proofs stop
- They trust Stet's store, and that sign-in finds the right user. They say nothing of a call that panics, of timing, or of the logs and the data folder.
- They don't cover what the page shows, or what its buttons do.
- The proofs of secrecy cover only the exports that src/secrecy.stet names. Other code could compare two saved secrets, or learn one by trying moves on a copy of the data. Two tests try every route for leaks, but with only four pairs of deals.
- Code in src/state.stet itself could make a friendship with no code. The access test looks for a route that does.
- Rows that another release saved are only checked for one-way friendships, and for secrets that are missing or someone else's. A duel from before vetoes can have more than 16 offers, and of its try it's only proved that it starts on your move.
- A bundle's size and a remark's length are checked as each request is read.

### What's only tested
Everything else is only tested. That includes accounts, the fairness of the deal, that outsiders can't tell that a duel exists, that the lists and the day's limit miss no duel, and how winners and scores are worked out. It also includes Teddy, the percentages in a chance of sleep, that a try finds a deal that fits, and all the screens.

The tests cover stale screens, moves at the same time, lost replies, crashes and restarts. Layout is only tried in Chromium, and the direction of names against a model of how browsers order text.

## Working on it
    stet test      # checks the code and runs its tests
    stet prove     # proves the claims
    stet accept    # records the saved types, after they change

NOTES.md has the rules, and AGENTS.md says where things are in the code. The page uses Stet's look, data_table, sortable, dialog, toasts, avatar, icons and relative_time. It leaves out combobox, since a plain select is quicker for choosing among a few friends.

## Putting it online
Stet's pages are experimental. Nobody has to be in charge of the site, but you can add an admin, as below. Admins give roles, and can demote or disable each other. Staff can invite members and disable them.

For a hosting service, run `stet release --verify --target x86_64-linux-gnu` and then `stet deploy docker`, which adds a Dockerfile and out/backup. Ship everything in out/, and give it these settings. `stet doc DEPLOY BACKUPS` has the rest.
- HOST=0.0.0.0 serves other machines, and PORT is 8080 by default. HOSTS lists the names that people call it by, separated by commas, such as notes.example.com or a router's nas.lan or nas.fritz.box. The server refuses any other, apart from an address or a local name such as localhost.
- STET_BEHIND_PROXY=https says that a proxy in front of it handles TLS. With no proxy, as on a local network, set it to `none`. Passwords and cookies then travel unencrypted.
- DATA is the folder that it saves in, which has to be on a disk that lasts. After the first start, set DATA_THERE=1, so that it won't start empty if that disk is missing. Back it up with `out/backup --from FOLDER --to NEW_FOLDER`, and never with cp.
- ADMIN_EMAIL and ADMIN_PASSWORD add an admin. Use an address that's yours, since its mail can reset the password. If no admin can sign in, a new address adds another.
- SMTP is the mail relay's HOST:PORT, and SMTP_LOGIN is user:password@HOST if it needs a login. MAIL_FROM is the sender's address, and SITE_URL is where a mail's links lead.
