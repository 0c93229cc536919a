aback abase abate abbey abbot abhor abide abler abode abort about above abuse abuzz abyss ached
aches acids acing acorn acres acrid acted actor acute adage adapt added adder addle adept adieu
admin admit adobe adopt adore adorn adult aegis affix afire afoot afoul after again agape agate
agave agent agile aging aglow agony agree ahead aided aides ailed aimed aired aisle alarm album
alder alert algae alias alibi alien align alike alive allay alley allot allow alloy aloes aloft
aloha alone along aloof aloud alpha altar alter altos amass amaze amber amble amend amens amigo
amino amiss amity among ample amply amuse angel anger angle angry angst anime anion anise ankle
annex annoy annul anode antic antsy anvil aorta apace apart aphid aping apnea apple apply apron
apses aptly arbor arced ardor areas arena argon argot argue arias arise armed armor aroma arose
array arrow arson artsy ascot ashen ashes aside asked askew aspen aspic assay asset aster astir
atlas atoll atoms atone attic audio audit auger aught augur aunts aunty aural auras autos avail
avast avert avian avoid await awake award aware awash awful awing awoke axial axing axiom axles
axons azure
babes backs bacon badge badly bagel baggy bails baits baked baker bakes baldy baled baler bales
balks balky balls balms balmy balsa banal bands bandy banes bangs banjo banks barbs bards bared
barer bares barge barks barmy barns baron basal based baser bases basic basil basin basis basks
baste batch bated bathe baths batik baton batty bawdy bawls bayed bayou beach beads beady beaks
beams beans beard bears beast beats beaut bebop beech beefs beefy beeps beers beets befit began
begat beget begin begot begun beige being belay belch belie belle bells belly below belts bench
bends bendy beret bergs berry berth beryl beset betas bevel bezel bible bicep biddy bided bidet
bigot biked biker bikes bilge bilks bills billy binds binge bingo biome biped birch birds birth
bison biter bites bitsy bitty blabs black blade blame bland blank blare blase blast blaze bleak
bleat bleed bleep blend bless blimp blind bling blink blips bliss blitz bloat blobs block blocs
blogs bloke blond blood bloom blots blown blows blowy bluer blues bluff blunt blurb blurs blurt
blush board boars boast boats bobby boded bodes bogey boggy bogus boils bolas boles bolts bolus
bombs bonds boned bones boney bongo bonks bonny bonus booed books booms boons boors boost booth
boots booty booze boozy borax bored borer bores borne boron bosom boson bossy bosun botch bough
boule bound bouts bowed bowel bower bowls boxed boxer boxes brace brags braid brain brake brand
brans brash brass brats brave bravo brawl brawn brays bread break bream breed brews briar bribe
brick bride brief brier brims brine bring brink briny brisk broad broil broke bronc brood brook
broom broth brown brows bruin brunt brush brute bucks buddy budge buffs buggy bugle build built
bulbs bulge bulgy bulks bulky bulls bully bumps bumpy bunch bungs bunks bunny bunts buoys burka
burly burns burnt burps burro burrs burst bused buses bushy busks busts butte butts buxom buyer
buzzy bylaw bytes byway
cabal cabby caber cabin cable cacao cache cacti caddy cadet cadge cadre cafes caged cages cagey
cairn caked cakes calls calms calve camel cameo camps campy canal candy caned canes canny canoe
canon canto caped caper capes capon carat carbs cards cared cares cargo carob carol carps carry
carts carve cased cases casks caste casts catch cater catty caulk cause caved caver caves cavil
cawed cease cedar ceded cedes cello cells cents chafe chaff chain chair chalk champ chant chaos
chaps chard charm chars chart chary chase chasm chats cheap cheat check cheek cheep cheer chefs
chess chest chews chewy chick chide chief child chili chill chime chimp china chins chips chirp
chits chive chock choir choke chomp chops chord chore chose chows chuck chugs chump chums chunk
churl churn chute cider cigar cinch circa cited cites civet civic civil clack claim clamp clams
clang clank clans claps clash clasp class claws clays clean clear cleat clefs cleft clerk click
cliff climb clime cling clink clips cloak clock clods clogs clomp clone clops close cloth clots
cloud clout clove clown clubs cluck clued clues clump clung clunk coach coals coast coats cobra
cocky cocoa codas coded coder codes codex coils coins cokes colas colds colic colon color colts
comas combo combs comes comet comfy comic comma conch condo coned cones conga conic conks cooed
cooks cools coops coots coped copes copse coral cords cored corer cores corgi corks corns corny
corps costs couch cough could count coupe coups court coven cover coves covet covey cowed cower
cowls coyer coyly crabs crack craft crags cramp crams crane crank crash crass crate crave crawl
craze crazy creak cream credo creed creek creel creep creme crepe crept cress crest crews cribs
crick cried crier cries crime crimp crisp croak crock crocs croft crone crony crook croon crops
cross croup crowd crown crows crude cruel cruet crumb crush crust crypt cubby cubed cubes cubic
cubit cuffs cuing culls cults cumin cupid curbs curds cured curer cures curio curls curly curry
curse curve curvy cushy cusps cuter cutie cyber cycle cynic cysts czars
daddy daffy daily dairy daisy dales dally dames damps dance dandy dared dares darns darts dated
dates datum daubs daunt dawns dazed dazes deals dealt deans dears death debar debit debts debug
debut decaf decal decay decks decor decoy decry deeds deems deeps defer defog deify deign deity
delay delis dells delta delve demon demos demur denim dense dents depot depth derby desks deter
detox deuce devil dials diary diced dicer dicey diets digit dikes dills dilly dimes dimly dined
diner dines dingo dings dingy dinky diode dippy direr dirge dirty disco discs dishy disks ditch
ditto ditty ditzy divan divas dived diver dives divot divvy dizzy docks dodge dodgy dodos doers
doffs doggy dogma doily doing dojos doled doles dolls dolly dolts domed domes donor donut dooms
doors doped dopes dopey dorks dorky dorms dosed doses doted dotes dotty doubt dough douse doves
dowdy dowel downs downy dowry dowse doyen dozed dozen dozer dozes draft drags drain drake drama
drams drank drape drawl drawn draws drays dread dream dregs dress dried drier dries drift drill
drily drink drips drive droid droll drone drool droop drops dross drove drown drubs drugs druid
drums drunk dryad dryer dryly ducal ducat duchy ducks ducky ducts dudes duels duets dukes dulls
dully dummy dumps dumpy dunce dunes dunks duped dupes duple dusks dusky dusts dusty duvet dwarf
dweeb dwell dwelt dyers dying
eager eagle eared earls early earns earth eased easel eases eaten eater eaves ebbed ebony eclat
edema edged edger edges edict edify edits eerie egged egret eider eight eject eking eland elate
elbow elder elect elegy elfin elide elite elope elude elves email embed ember emcee emend emery
emirs emits emoji emote empty enact ended endow enemy enjoy ennui ensue enter entry envoy epics
epoch epoxy equal equip erase erect erode erred error erupt essay ester ether ethic ethos ethyl
etude euros evade evens event every evict evils evoke exact exalt exams excel exert exile exist
exits expat expel expos extol extra exude exult eying eyrie
fable faced faces facet facts faded fader fades fails faint fairs fairy faith faked faker fakes
fakir falls false famed fancy fangs farce fared fares farms fasts fatal fated fates fatty fault
fauna fauns favor fawns faxed faxes fazed fazes fears feast feats feeds feels feign feint fella
fells felon felts femur fence fends feral ferns ferny ferry fetal fetch feted fetes fetid fetus
feuds fever fewer fiber fibre ficus fiefs field fiend fiery fifes fifth fifty fight filch filed
filer files filet fills filly films filmy filth final finch finds fined finer fines finks fired
fires firms first fishy fists fives fixed fixer fixes fizzy fjord flack flags flail flair flake
flaky flame flank flans flaps flare flash flask flaws flays fleas fleck flees fleet flesh flick
flier flies fling flint flips flirt flits float flock floes flogs flood floor flops flora floss
flour flout flown flows flubs flues fluff fluid fluke fluky flume flung flunk flush flute flyby
flyer foals foams foamy focal focus fogey foggy foils foist folds folio folks folly fonts foods
fools foots foray force fords forge forgo forks forms forte forth forts forty forum fouls found
fount fours fowls foxed foxes foyer frail frame franc frank fraud frays freak freed freer frees
fresh frets friar fried fries frill frisk fritz frizz frock frogs frond front frost froth frown
froze fruit frump fryer fudge fudgy fuels fugue fully fumed fumes funds fungi funks funky funny
furls furor furry furze fused fuses fussy fusty futon fuzzy
gabby gable gaffe gaily gains gaits galas gales galls gamed gamer games gamma gamut gangs gaped
gapes garbs gases gasps gassy gated gates gator gaudy gauge gaunt gauze gauzy gavel gawks gawky
gazed gazer gazes gears gecko geeks geeky geese genes genie genre gents genus geode germs getup
ghost ghoul giant gibes giddy gifts gilds gills girds girls girly girth gists given giver gives
gizmo glade gland glare glass glaze gleam glean glees glens glide glint glitz gloat globe globs
gloom glory gloss glove glows glued glues gluey gluts glyph gnarl gnash gnats gnaws gnome goads
goals goats godly gofer going golds golem golfs golly goner gongs goods goody gooey goofs goofy
goons goopy goose gored gores gorge gorse goths gouge gourd gowns grabs grace grade grads graft
grail grain grams grand grant grape graph grasp grass grate grave gravy grays graze great grebe
greed green greet greys grids grief grift grill grime grimy grind grins gripe grips grist grits
groan groat groin groom grope gross group grout grove growl grown grows grubs gruel gruff grump
grunt guano guard guava guess guest guide guild guile guilt guise gulch gulfs gulls gully gulps
gumbo gummy gunky guppy gurus gushy gusto gusts gusty gutsy
habit hacks hafts haiku hails hairs hairy hakes halal halls halos halts halve hammy hands handy
hangs hanks hanky happy hardy hared harem hares harks harms harps harpy harry harsh harts hasps
haste hasty hatch hated hater hates hauls haunt haven haves havoc hawed hawks hazed hazel hazes
heads heady heals heaps heard hears heart heath heats heave heavy hedge heeds heels hefts hefty
heirs heist helix hello hells helms helps hence henge henna herbs herds heron hertz hewed hewer
hexed hexes hicks hides highs hiked hiker hikes hills hilly hilts hinds hinge hints hippo hippy
hired hires hitch hived hives hoard hoary hobby hobos hocks hoist hokey hokum holds holed holes
holey holly homed homer homes homey honed hones honey honks honor hooch hoods hooey hoofs hooks
hooky hoops hoots hoped hopes horde horns horse horsy hosed hoses hosts hotel hotly hound hours
house hovel hover howdy howls hubby huffs huffy huger hulas hulks hulls human humid humor humph
humps humus hunch hunks hunky hunts hurls hurry hurts husks husky hutch hydra hydro hyena hymns
hyped hyper hypes
icier icily icing icons ideal ideas idiom idiot idled idler idles idols idyll igloo image imbue
impel imply inane inapt inbox incur index indie inept inert infer ingot inked inlay inlet inner
input inset inter intro inure ionic iotas irate irked irons irony isles islet issue itchy items
ivory
jacks jaded jades jails jambs jammy japes jaunt jawed jazzy jeans jeeps jeers jells jelly jerks
jerky jests jetty jewel jibed jibes jiffy jilts jimmy jinks jived jives jocks joins joint joist
joked joker jokes jokey jolly jolts joule joust jowls jowly judge juice juicy julep jumbo jumps
jumpy junco junks junky junta juror
kabob kales kapok kappa kaput karat karma kayak kazoo kebab keels keens keeps kelps kerbs ketch
keyed khaki kicks kiddo kills kilns kilos kilts kinds kings kinks kinky kiosk kited kites kitty
kiwis klutz knack knave knead kneed kneel knees knell knelt knife knits knobs knock knoll knots
known knows koala kooks kooky krill kudos kudzu
label labor laced laces lacks laden ladle lager lairs laity lakes lamas lambs lamed lamer lamps
lance lands lanes lanky lapel lapse larch lards large largo larks larva laser lasso lasts latch
later latex lathe laths latte lauds laugh lawns laxer laxly layer lazed lazes leach leads leafs
leafy leaks leaky leans leant leaps leapt learn lease leash least leave ledge leech leeks leers
leery lefts lefty legal leggy legit lemma lemon lemur lends letup levee level lever liars libel
licks liege liens lifer lifts light liked liken likes lilac lilts limbo limbs limed limes limey
limit limns limos limps lined linen liner lines lingo links lints lions lipid lippy lisps lists
liter lithe litre lived liven liver lives livid llama loads loafs loams loamy loans loath lobby
lobed lobes local locks locus lodes lodge lofts lofty logic login logos loins lolls lolly loner
longs looks looms loons loony loops loopy loose loots loped lopes lords lores lorry loser loses
lotto lotus louse lousy louts loved lover loves lowed lower lowly loyal lucid lucks lucky lucre
luger luges lulls lumen lumps lumpy lunar lunch lunge lungs lupin lurch lured lures lurid lurks
lusts lusty lutes lying lymph lyres lyric
macaw maced maces macho macro madam madly mafia magic magma maids mails maims mains maize major
maker makes males malls malts malty mamas mamba mambo mamma manes mange mango mangy mania manic
manly manna manor manse manta maple march mares marks marry marsh marts masks mason masts match
mated mates matey maths matte mauls mauve maven maxed maxes maxim maybe mayor mazes meads meals
mealy means meant meats meaty mecca medal media medic meets melds melee melon melts memes memos
mends menus meows mercy merge merit merry mesas messy metal meted meter metes metre metro mewed
mewls mezzo micro midge midst might mikes miles milks milky mills mimed mimes mimic mince minds
mined miner mines minim minis minks minor mints minty minus mired mires mirth miser missy mists
misty miter mites mitts mixed mixer mixes moans moats mocha mocks modal model modem modes mogul
moist molar molds moldy moles molts mommy money monks month mooch moods moody mooed moons moony
moors moose moots moped mopes mopey moral moray morel mores morph mossy motel motes moths motif
motor motto mould moult mound mount mourn mouse mousy mouth moved mover moves movie mowed mower
moxie mucks mucky mucus muddy muffs muggy mulch mules mulls mummy munch mural murky mused muser
muses mushy music musks musky musts musty muted muter mutes mutts muzzy myrrh myths
nacho nadir nails naive naked named names nanny napes nappy nasal nasty natal natty naval navel
naves nears necks needs needy neigh neons nerds nerdy nerve nervy nests never newer newly newsy
newts nexus nicer niche nicks niece nifty night nines ninja ninny ninth nippy nitro nixed nixes
noble nobly nodal nodes noise noisy nomad nooks noons noose norms north nosed noses nosey notch
noted notes nouns novas novel nubby nudes nudge nuked nukes nulls numbs nurse nutty nylon nymph
oaken oared oases oasis oaten oaths obese obeys oboes occur ocean ocher ochre octal octet odder
oddly odium odors offal offer often ogled ogles ogres oiled oiler oinks okapi okays okras olden
older oldie olive omega omens omits onion onset oomph oozed oozes opals opens opera opine opium
opted optic orals orate orbit orcas order organ other otter ought ounce ousts outdo outed outer
outgo ovals ovary ovate ovens overs overt ovine ovoid ovule owing owlet owned owner oxbow oxide
ozone
paced pacer paces packs pacts paddy padre paean pagan paged pager pages pails pains paint pairs
paled paler pales palls pally palms palsy panda panel panes pangs panic pansy pants papal papas
paper parch pared parer pares parka parks parry parse parts party pasta paste pasty patch pates
paths patio patsy patty pause paved paver paves pawed pawns payee payer peace peach peaks peaky
peals pearl pears peats peaty pecan pecks pedal peeks peels peeps peers peeve pelts penal pence
penne penny peons peony peppy perch peril perks perky perms pesky pesos pesto pests petal peter
petty phase phial phone phony photo piano picks picky piece piers piety piggy piked pikes pilaf
piled piles pills pilot pinch pined pines piney pings pinks pinky pinto pints pinup pious piped
piper pipes pipit pique piste pitas pitch pithy pivot pixel pixie pizza place plaid plain plait
plane plank plans plant plate plays plaza plead pleas pleat plied plies plink plods plonk plops
plots plows ploys pluck plugs plumb plume plump plums plunk plush poach pocks podgy poems poesy
poets point poise poked poker pokes pokey polar poled poles polio polka polls polos polyp ponds
pooch pools popes poppy porch pored pores porky ports posed poser poses posit posse posts potty
pouch poufs pound pours pouts pouty power prams prank prate prawn prays preen preps press preys
price prick pricy pride pried pries prigs prime primp print prior prise prism privy prize probe
prods promo proms prone prong proof props prose proud prove prowl prows proxy prude prune psalm
psych pucks pudgy puffs puffy puked pukes pulls pulps pulpy pulse pumas pumps punch punks punts
pupae pupil puppy puree purer purge purls purrs purse pushy putts putty pylon pyres
quack quads quaff quail quake qualm quark quart quash quasi quays queen queer quell query quest
queue quick quids quiet quill quilt quips quirk quite quits quoit quota quote quoth
rabbi rabid raced racer races racks radar radii radio radon rafts raged rages raids rails rains
rainy raise rajah raked raker rakes rally ramen ramps ranch range rangy ranks rants rapid rarer
rasps raspy rated rater rates ratio ratty raved ravel raven raver raves rawer rayon razed razes
razor reach react reads ready realm reals reams reaps rearm rears rebar rebel rebid rebus rebut
recap recur recut redid redux reeds reedy reefs reeks reels refer refit regal rehab reign reins
relax relay relic relit remap remit remix renal rends renew rents repay repel reply reran rerun
reset resin rests retch retie retro retry reuse revel revue rheas rhino rhyme rices ricks rider
rides ridge riffs rifle rifts right rigid rigor riled riles rills rimed rimes rinds rings rinks
rinse riots ripen riper risen riser rises risks risky rites ritzy rival riven river rivet roach
roads roams roars roast robed robes robin robot rocks rocky rodeo rogue roils roles rolls roman
romps rondo roofs rooks rooms roomy roost roots roped roper ropes roses rosin rotas rotor rouge
rough round rouse route routs roved rover roves rowan rowdy rowed rower royal rubes ruble rucks
ruddy ruder ruffs rugby ruing ruins ruled ruler rules rumba rummy rumor rumps runes rungs runic
runny runts runty rupee rural ruses rusks rusts rusty
saber sable sabre sacks sadly safer safes sagas sager sages saggy sails saint sakes salad sales
sally salon salsa salts salty salve salvo samba sands sandy saner sappy saris sassy satay sated
sates satin satyr sauce saucy sauna saute saved saver saves savor savoy savvy sawed saxes scabs
scald scale scalp scaly scamp scams scans scant scare scarf scarp scars scary scene scent schwa
scion scoff scold scone scoop scoot scope score scorn scour scout scowl scows scram scrap scree
screw scrim scrip scrub scrum scuba scuds scuff scull seals seams seamy sears seats sects sedan
sedge seeds seedy seeks seems seeps seers segue seize sells semis sends sense sepal sepia serfs
serge serif serum serve servo setup seven sever sewed sewer sexes shack shade shady shaft shags
shahs shake shaky shale shall shalt shame shams shank shape shard share shark sharp shave shawl
sheaf shear sheds sheen sheep sheer sheet sheik shelf shell shied shier shies shift shill shims
shine shins shiny ships shire shirk shirt shoal shock shoed shoes shone shook shoos shoot shops
shore shorn short shots shout shove shown shows showy shred shrew shrub shrug shuck shuns shunt
shush shuts shyer shyly sided sides sidle siege sieve sifts sighs sight sigil sigma signs silks
silky sills silly silos silts silty since sines sinew singe sings sinks sinus sired siren sires
sisal sitar sited sites sixth sixty sized sizer sizes skate skeet skein skews skids skied skier
skies skiff skill skimp skims skink skins skips skirt skits skuas skulk skull skunk slabs slack
slags slain slake slams slang slant slaps slash slate slats slaws slays sleds sleek sleep sleet
slept slews slice slick slide slime slims slimy sling slink slips slits slobs sloes slogs sloop
slope slops slosh sloth slots slows slugs slump slums slung slunk slurp slurs slush slyly smack
small smart smash smear smell smelt smile smirk smite smith smock smogs smoke smoky smote snack
snafu snags snail snake snaky snaps snare snarf snark snarl sneak sneer snide sniff snipe snips
snobs snood snoop snoot snore snort snots snout snows snowy snubs snuck snuff snugs soaks soaps
soapy soars sober socks sodas sofas softy soggy soils solar soled soles solid solos solve sonar
songs sonic sooth sooty soppy sorer sores sorry sorts sough souls sound soups soupy sours souse
south sowed sower space spade spake spank spans spare spark spars spasm spate spats spawn spays
speak spear speck specs speed spell spelt spend spent spews spice spicy spied spiel spies spike
spiky spill spilt spine spins spiny spire spite spits splat splay split spoil spoke spoof spook
spool spoon spoor spore spork sport spots spout sprat spray spree sprig spuds spume spurn spurs
spurt squab squad squat squib squid stabs stack staff stage stags stagy staid stain stair stake
stale stalk stall stamp stand stank staph stare stark stars start stash state stats stave stays
stead steak steal steam steed steel steep steer stein stems stent steps stern stews stick sties
stiff stile still stilt sting stink stint stirs stoat stock stoic stoke stole stoma stomp stone
stony stood stool stoop stops store stork storm story stout stove stows strap straw stray strep
strew strip strop strum strut stubs stuck studs study stuff stump stung stunk stuns stunt style
suave sucks sudsy suede sugar suing suite suits sulks sulky sully sumac sumps sunny sunup super
surer surfs surge surly sushi swabs swags swain swale swami swamp swank swans swaps sward swarm
swash swath swats sways swear sweat swede sweep sweet swell swept swift swigs swill swims swine
swing swipe swirl swish swoon swoop sword swore sworn swung sylph syncs synod synth syrup
tabby table taboo tacit tacks tacky tacos taffy taiga tails taint taken taker takes talcs tales
talks tally talon tamed tamer tames tamps tango tangs tangy tanks taped taper tapes tapir tardy
tares tarns tarot tarps tarry tarts taser tasks taste tasty tater tatty taunt taupe tawny taxed
taxer taxes taxis teach teaks teals teams tears teary tease techy teddy teems teens teeny teeth
telex tells telly tempo temps tempt tends tenet tenon tenor tense tenth tents tepee tepid terms
terns terse tests testy texts thane thank thaws theft their theme there these theta thick thief
thigh thine thing think third thong thorn those three threw throb throe throw thrum thuds thugs
thumb thump thyme tiara tibia ticks tidal tided tides tiers tiffs tiger tight tilde tiled tiler
tiles tills tilts timed timer times timid tines tinge tings tinny tints tipsy tired tires titan
tithe title tizzy toads toady toast today toddy togas toils token tolls tombs tomes tonal toned
toner tones tongs tonic tonne tools tooth toots topaz topic toque torch torso torte torts torus
total toted totem totes touch tough tours touts towed towel tower towns toxic toxin toyed trace
track tract trade trail train trait tramp trams traps trash trawl trays tread treat treed trees
treks trend tress triad trial tribe trice trick tried tries trike trill trims trios tripe trips
trite troll tromp troop trope troth trots trout trove truce truck truer truly trump trunk truss
trust truth tryst tsars tubas tubby tubed tuber tubes tucks tufts tulip tulle tummy tumor tunas
tuned tuner tunes tunic turbo turfs turns tusks tutor tutus twain twang tweak tweed tween tweet
twerp twice twigs twill twine twins twirl twist twits twixt tying tykes typed types typos tyres
udder ulcer ultra umami umber umbra unarm unbar unbox uncap uncle uncut under undid undue unfed
unfit unify union unite units unity unlit unmet unpin unsay unset untie until unwed unzip upend
upped upper upset urban urged urges usage users usher using usual usurp usury utter uvula
vague vales valet valid valor value valve vamps vanes vapid vapor vases vault vaunt veals veers
vegan veils veins veiny veldt venal vends venom vents venue verbs verge verse verso verve vests
vetch vexed vexes vials vibes vicar vices video views vigil vigor viler villa vines vinyl viola
viols viper viral virus visas vises visit visor vista vital vivid vixen vocal vodka vogue voice
voids voila voles volts vomit voted voter votes vouch vowed vowel vroom vying
wacky waded wader wades wadis wafer wafts waged wager wages wagon waifs wails waist waits waive
waked waken wakes walks walls waltz wands waned wanes wanly wants wards wares warms warns warps
warts warty washy wasps waste watch water watts waved waver waves waxed waxen waxer waxes weals
weans wears weary weave wedge weeds weedy weeks weeny weeps weepy wefts weigh weird weirs welds
wells welly welts wends whack whale wharf wheat wheel whelk whelp where whets which whiff while
whims whine whiny whips whirl whirr whirs whisk whist white whits whizz whole whoop whorl whose
wicks widen wider widow width wield wight wiled wiles wills wilts wimps wimpy wince winch winds
windy wined wines wings winks wiped wiper wipes wired wires wised wiser wisps wispy witch witty
wives woken wolfs woman wombs women wonks wonky woods woody wooed wooer woofs wools wooly woozy
words wordy works world worms wormy worry worse worst worth would wound woven wowed wrack wraps
wrath wreak wreck wrens wrest wring wrist write writs wrong wrote wrung wryly
xenon xylem
yacht yahoo yanks yards yarns yawed yawls yawns yearn years yeast yells yelps yeses yetis yield
yikes yodel yogis yoked yokel yokes yolks young yours youth yowls yucca yucky yummy yurts
zappy zebra zeros zests zesty zilch zincs zings zingy zippy zonal zoned zones zooms
