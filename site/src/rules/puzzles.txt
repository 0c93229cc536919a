aught-g mound-o gassy-y villa-l flyer-r fleck-k lumen-l parka-r outed-d growl-o tonal-l fared-f phone-n crush-u
crimp-m quill-i grain-r mange-m bonny-b gravy-g harem-a limed-m hovel-e bluer-u lazed-e miner-i gator-o risky-y
chest-s track-r camel-a duped-p loser-l flout-u abide-a wreck-k money-n geeky-k holey-o state-e craft-a jowly-o
creek-r swine-e rodeo-r grime-e droid-o slice-i fusty-s rally-y mealy-e start-r valet-a lobed-e stole-e resin-i
scone-s laxer-e weedy-y hooky-h pence-n hobby-o cubed-e water-t south-t place-l foamy-f wiser-e steam-a slosh-l
jokey-y booty-o lined-n style-t waltz-t teach-a wimpy-i pesto-e heart-r belly-y speck-p oaten-n baled-b mercy-e
scald-s repay-e brine-i sworn-o woven-o clear-a cable-e inlet-n dated-a staid-t cited-e bandy-n small-a lamer-m
shyer-h heavy-a women-o quaff-a crock-r teach-c frond-r snowy-s shame-m liter-l sward-a shied-s strap-s joker-k
bated-t grump-r tribe-r study-s yokel-e urged-e point-i fudgy-y sough-u shier-s trite-e sated-s sheik-h crumb-m
joust-u nasal-l least-a repay-a twice-t mined-i table-e rodeo-e clunk-k laced-c chimp-i leash-l bendy-d inert-t
binge-i chaff-h roast-t perky-e saute-s crone-o golly-o reset-r loony-y poker-k manta-t churl-h dicey-e payer-r
cuing-n nosed-o nosed-s stave-t spite-p trite-r dilly-i hyper-e glued-g cabby-y those-h tramp-m early-r ruled-d
stoma-t risky-k gourd-u piled-p clout-c hosed-h fired-r rower-o baggy-b covey-e sneak-a shard-s copse-e heath-t
crier-i break-r badge-d month-h duped-e super-s maker-a whine-w fazed-d goody-o drawn-n wagon-a clasp-a noisy-s
moose-o dance-e stair-s shore-h plank-p irked-e pried-i visor-i hooch-o pored-p chomp-c piste-e windy-d flirt-t
ninny-i hinge-e bible-l toner-e gazer-r block-c begot-b flung-n hyped-h theft-h mason-n trail-a hiker-e glade-g
sower-s sever-r blaze-b dying-i dance-c boast-t knave-a pared-d caged-c spawn-a coded-e rummy-y freak-a liter-e
rebid-i snaky-a salty-t elope-l lolly-o saint-n slice-l while-i fluky-l steak-e prick-i sweat-t tubed-u bunch-u
nanny-y curvy-u parry-p homey-h begat-b armed-e cubed-u atone-n drier-e faxed-d shelf-s primp-r flail-a tract-a
dally-a twine-n break-k wordy-y spice-e coder-c creep-c added-e skimp-i shoed-o sadly-y latex-l leaky-a quake-a
lazed-a scald-c cider-e creek-c flask-a wring-n blunt-l hefty-e swing-s carat-c later-t qualm-a daddy-a smith-t
stalk-a veiny-n milky-m hovel-l rebid-r scour-c gofer-e snail-s saute-t spoil-s basal-l girly-y testy-y peaky-p
flirt-l daunt-u skirt-r whine-i lamed-m coven-e timer-m bully-y waive-e forum-f waned-a caber-a among-a prune-r
waned-w frisk-k count-u taxer-a nifty-i swank-a caned-d forty-t curvy-r sappy-y price-p fraud-r share-e stood-t
wight-g shorn-n bared-r snipe-e poker-e baker-e slunk-u biter-e sinew-s speck-k canoe-c grand-g creak-e mopey-m
huger-g point-o pouty-p plume-l arose-o match-t taste-a vixen-e cushy-y crack-a baste-e pound-u dorky-o yoked-d
those-s story-s sinew-n harpy-h leech-h blind-b creed-d sheik-s yearn-r store-o hiker-i stale-t baste-s hoist-o
aping-n tango-g swami-a miter-t rainy-n spiny-i umber-r coped-o filer-e arose-s hilly-i chord-c drink-d ripen-r
clomp-m taste-s frame-f hasty-t camel-e toady-a wrist-s rocky-k rebid-e liken-l spear-e plate-p utter-r grout-o
taxer-t owned-e gleam-l light-t murky-k singe-n grout-t butte-u break-e swale-l sneak-e polar-o filmy-i chart-r
truce-t mange-a cinch-i mired-d yawed-d noble-e snuck-c dowel-w crone-r vocal-l shier-e dived-v white-h hared-d
share-s wader-e pluck-c mealy-y ceded-c dicey-y rabid-d budge-g cawed-w cramp-r prong-r grape-e pluck-k piney-e
famed-d chafe-e snare-e stilt-l barer-a boned-e holed-l taser-e eider-d crate-c musky-y gabby-y fount-o whose-h
bigot-t scoop-p stand-a child-i china-i bravo-b jived-d prank-k nicer-e toddy-y slick-l dolly-o miner-r trade-a
scamp-m quiet-u tweak-a curly-r botch-h lanky-k hived-v total-a trout-u mossy-o caber-r wooly-w biked-b might-g
broth-r pawed-e otter-r gorse-e track-a wanly-a smear-a malty-y lured-l lined-l elite-l quite-i hyped-e track-k
peace-c joist-i belch-c width-i wacky-k gavel-a fetal-a realm-a lunge-n poled-e limey-l cameo-m plied-p lusty-t
chary-a dozed-e lumen-e caned-e potty-y horsy-y roved-d clamp-m prune-u watch-a outed-e fever-v shore-o stake-k
fumed-e batik-a parse-e camel-l tuned-d risen-n taped-p chant-h foyer-o muter-e smile-i erect-t tubed-e model-o
hazel-h shire-i blend-l wrath-h fader-r shift-t jokey-o bowed-o gator-t crisp-c munch-c hoist-t think-n swath-a
lucky-u piece-p smear-s adore-o scoff-s sizer-r goopy-y steal-a third-h loamy-a shown-s laity-y legal-e mixer-e
froth-h cream-e stagy-t wired-e jokey-e vouch-h grebe-r react-r clunk-n frail-a flesh-l wiser-i cover-e woody-o
chalk-k frond-n track-c opine-e shalt-s pulse-u older-e knock-o purse-s hairy-i smart-a boxed-e goody-d wooer-o
duped-u toner-o paced-d taker-k store-s stony-o basin-i sweep-w poach-c ducky-y boule-o crimp-c folly-f liner-l
write-w jammy-y sawed-a shawl-a slice-e croup-r pawed-p dizzy-i laden-n paste-e taste-e toyed-t moist-t timid-d
badge-g swear-a frisk-f match-a owned-d prank-p rover-v petal-l frump-m saber-e repel-p story-t tardy-a cello-e
comet-e reach-h piggy-y lobby-y snarf-s bland-n wined-n sager-r boxed-b shyer-s flail-f grunt-g chant-a demon-e
stale-e shine-n cower-w tiger-g faker-f added-a lager-l robed-o women-e agile-l filly-y fluid-f tease-s eager-r
aired-e plush-u stair-t arced-r singe-i fence-c lobed-d spend-p fella-l pixel-e group-r soapy-y cover-o poker-p
heath-e cawed-e trice-e wharf-a crowd-o canal-c saver-s sidle-i armed-d roost-s curse-s straw-r cawed-a clang-n
covet-c pence-p youth-u quart-a latch-h dingy-g sepal-e caddy-y unwed-w crazy-a phony-n diced-e candy-y trice-i
drove-r loose-l glaze-l inter-r showy-o serve-r shaky-k baker-k party-y leach-l weary-w dumpy-y taser-r howdy-d
stray-a oiled-i given-v spend-n heavy-e cured-d spelt-s spake-s wooly-l pixel-i dusky-k pricy-r patsy-p porch-o
steak-k cleat-t colic-o borer-o fiend-d woody-y nobly-o dirty-y piety-t snort-o bared-a saved-e slope-l paper-r
truce-u ducky-d frisk-r mango-n pushy-s hazel-e fever-f paced-c worry-o tramp-a prawn-r dazed-e roast-a bower-e
flush-l awake-e awoke-e thump-u prate-t reuse-u lying-n sowed-e broke-r drink-n based-e buyer-b fared-a faker-r
ducky-c hawed-e tense-s cease-s court-r canny-c bleep-l skied-d staid-i sepal-a caked-d stein-s upper-r caver-v
strep-s swipe-w prize-r mould-d steam-s guard-r scold-s flock-c honed-n glued-d baron-r alter-t borne-e mused-d
phase-s jimmy-y twang-n blowy-o sting-t clash-c ratty-a delay-e tryst-r barer-e livid-d amuse-s clunk-l trend-n
paint-n later-r nasty-a tying-i solar-a noose-e syrup-s meted-t rangy-g petty-e horde-r prime-p peony-o caver-c
hutch-t soapy-o drill-i party-p yawed-e lager-e shove-e bacon-a daunt-t blunt-b trait-i clear-l beach-h burly-y
gofer-o ailed-e skier-s shard-d piste-p leafy-y salty-a guppy-u plait-a soupy-u silly-l brash-a lowly-y fifty-i
sower-w swine-s guile-u copse-o bring-i glade-e sewer-r rowed-w robed-d clump-l truck-t order-d coven-c direr-d
spray-s waxer-e loner-o stove-e lamed-l chimp-p liver-e wispy-y chant-n stout-s rusty-t fiber-f cloud-c greed-g
piste-i tried-d girly-i sieve-s boost-o ounce-n focal-o leash-h hiked-e nurse-r about-t curry-u banal-n scope-c
whale-h ranch-c snort-s hexed-d barge-a tuned-t adder-e dingy-d shank-n thick-t faced-f cagey-a waged-d oiler-r
combo-m dived-i salon-o watch-h drawn-a chore-c prone-r tabby-a cushy-u story-o thane-a tardy-t delay-d strip-s
frost-f fiber-e paler-p serge-r leash-e smack-k spelt-e fusty-y tamer-t limey-m hokey-o grail-g loath-a twill-i
chain-n frame-a gouge-u frown-n aster-a risen-r shoed-h dippy-d strip-r dowel-l spare-e stony-t brier-b zingy-i
death-h learn-a sandy-s colon-l given-e drawn-d wired-i bread-r treat-r patty-a hasty-s crude-e snort-t mixer-m
metal-e baled-e waved-d swipe-e scare-r aught-t smack-a strip-t piped-i yeast-t robed-b taper-a hover-h oiler-o
sited-d winch-n bicep-i comic-o weary-e gamer-m alien-e clock-o baser-b nippy-y facet-f waver-v quake-u glare-g
foggy-y shred-h plunk-l alike-l forte-e shoed-d rearm-a manse-e sugar-r drape-r scoff-c coast-a ogled-e frond-o
fleck-l trope-o spiky-p waken-e clump-m camel-c joint-i hutch-c spree-p spank-n guild-i sorry-s foyer-r chide-c
smite-i hinge-i cough-u abase-e gazer-a balky-l spent-t adobe-e doggy-y barmy-a caste-e hexed-h crawl-a drier-i
bitty-i puked-d fared-d quack-k lumen-u craft-c plied-d tarot-a plain-i droop-r hoist-i token-o bower-b favor-r
slime-s lamed-a eased-a shiny-n vowel-o drool-r crimp-p lured-r booze-b spurn-p gamed-a butte-e derby-y laxer-a
cabby-a manic-n fable-l strap-r pesky-p trawl-a covey-c diner-e mason-o shake-h trace-e arbor-o coral-c stock-k
daily-d pouty-o coast-c spume-u modem-e viral-a liked-i spade-a fixed-e skimp-s crank-a beach-b jibed-e mated-t
shunt-n purer-u grout-u yearn-a shove-o grove-o lover-v fully-y trash-t apart-t dummy-y glint-n musty-y couch-o
lobed-o boned-b curve-c charm-a dimly-i laxly-y strum-r round-o reach-a buggy-u binge-e typed-d flare-l beast-b
bigot-g hiked-i fined-d crane-r tuned-u matte-m shill-h after-r sward-s clown-c grasp-g quick-u witch-c twirl-i
dense-n snowy-o beaut-t oiled-d stole-s coach-o sired-i arose-e wised-w scope-s renal-r blare-r noted-o grave-a
lurch-h abode-a armor-o crest-r purse-u barge-r soggy-o girth-i moist-i flown-l salad-s skull-s being-n trout-o
fired-e feast-e oiler-e briny-r moped-d gauze-e carol-a spicy-p pesky-y remit-e silly-s slime-i dorky-k nixed-e
trike-r tarry-a plaid-a witch-t novel-o shade-d swarm-r rinse-n phone-e booth-o berth-b snipe-s frown-o vaunt-n
swain-n spoke-o soled-o slush-u slate-s crick-k doled-e bleat-a faded-f cramp-a dingy-y botch-t furze-r wager-g
brain-r wordy-o penny-p drank-d loser-r malty-a sward-w belch-h pearl-a raced-a could-u viper-r prism-p brown-o
ravel-r maker-k tuber-t relic-e drake-d toned-t lucky-k hired-e borne-b speck-c gavel-e cleat-c cuter-c rally-l
alder-e talon-a gully-g plain-l mooed-o dicey-c jaunt-t sober-b storm-o natty-a grind-d sowed-d razed-e boney-o
float-o shout-s acted-d ovate-t claim-l yawed-a could-c chide-i brook-b fairy-a scary-r cloth-l elder-d regal-a
olive-l saggy-s swept-s loped-d shoed-s zoned-e biter-r lapse-a video-i perch-r cased-s brute-t train-t ripen-i
clasp-c bride-e ketch-c mulch-c plump-u shrew-e downy-w fifth-t grade-g money-o cheep-c scaly-y grist-i hotly-y
poise-o dotty-d privy-i proxy-p crone-e rater-t cider-c pinto-i roved-v hosed-s bravo-a truer-e noise-e risky-s
found-o sheik-e raise-i hyped-d nosed-e stave-s spire-e fleck-c anger-e siren-i coral-a daunt-n spilt-p washy-a
about-o grade-e sleep-s morel-r split-s booze-o redid-r flown-f wacky-y clove-o ferny-e briny-n snare-s brief-i
steed-s hewer-w medal-e curer-c decoy-e heart-a gaped-g dilly-d whack-k dunce-u brink-n throe-t fryer-f jaded-a
sworn-r scone-o stalk-s lamer-l shape-h ridge-d mimed-d faked-k roved-r viler-i retry-y spout-o lined-e homey-o
liken-n hokey-k cruel-r breed-b muted-u fairy-y crate-e shiny-h doled-l spume-s radon-a stung-u brain-n wrong-n
finch-n wheat-h gated-g legal-a crash-h final-a shift-s tribe-t wooly-y cluck-l coped-e horse-e globe-e minty-m
rarer-e buddy-y happy-y stack-a slush-l caped-a wrack-r modal-l stank-s sally-y skiff-s rhino-n tarry-y oared-r
plate-t eater-r hairy-h group-g wiper-w sonic-i alter-e stile-t dowry-d strep-r anger-g flash-h orate-a lapel-e
bronc-n stark-a civet-e smite-e shear-s miser-m trill-t joust-o blond-o smirk-i harry-a plane-a flyer-f slimy-i
pasta-t ester-t maize-a mossy-m digit-g saver-r minor-i snafu-n pesky-e tease-t catty-a gusty-t blush-b flake-e
verse-r pithy-p giddy-y blank-b hoist-s dried-r marry-a filed-d clout-u acted-a brave-b bravo-r beige-g clove-e
broil-r shunt-h rainy-a peril-e porky-o picky-c crust-s queer-u tramp-t gated-d dinky-i bream-e tacky-y pinup-i
force-f curer-e phony-o gored-d hyper-p sooth-h south-h salon-l mushy-u hooey-y cider-i zonal-a chalk-h stony-y
pedal-a grain-g hater-t grist-g known-o sewed-s catty-y ovate-e doped-o swore-s smote-o cited-d choke-o waded-e
blame-m hinge-n pinch-h trash-r strew-t hanky-a poker-r twine-e chock-o wiped-w stamp-s coupe-e swash-w curry-y
rawer-a staff-s mercy-y remit-r braid-i easel-a aging-n alien-a boxer-r erode-d brown-r clone-n phase-p deify-d
sowed-w fleet-t greet-g vying-i petty-p strew-e skier-r proof-r palsy-a point-n mired-r stoic-o hawed-d raspy-a
oxide-i waxen-n suite-i plant-n lover-e chime-i downy-o baldy-b spied-p chick-k marry-m conch-h hatch-a model-l
shaft-t slick-s dopey-d wrote-e churn-c hewed-w relit-r speak-p peaky-e state-a crawl-c moped-e ruing-n fruit-r
grunt-n basin-n wrote-o wormy-w mangy-g tripe-p regal-e franc-r laser-r bowel-b sport-o blond-b scene-s liver-i
prune-p cored-r droll-o scent-s udder-r resin-e brick-b catch-a nervy-e swell-e calve-a flick-f auger-e snark-a
chase-e miter-m truer-u droll-d guise-i joked-k grebe-g souse-o stall-t vocal-a maple-e giver-v grail-a beach-c
crumb-r coyer-o flout-t flunk-l bread-b bongo-g flute-t manor-r churl-c force-r bland-d merit-e flier-e forte-f
taped-e ravel-l flick-i heist-t savor-r deter-d sired-d cuter-t whist-s filly-i waged-g maven-a plume-m safer-e
saber-a wonky-o haunt-n homed-m froze-e wager-r toner-n moldy-l front-f hanky-y daddy-y eager-a light-g baron-n
erode-o sully-y stork-s conic-n ester-r dense-s chunk-c mound-u slide-d dingo-g pokey-y peaky-k sated-e whine-n
chirp-c fired-i cured-u barmy-y gleam-a hunky-k scram-r scale-e tight-g dally-l snafu-s bowed-e flaky-a tense-n
mount-t skirt-t bidet-e pushy-y hoped-h cramp-m chary-c stamp-p prise-r roped-d brook-r dozen-o fluid-l cough-h
stink-i merge-g those-o urged-r surly-y drone-o lover-o moved-v trump-r rusty-y poked-o spout-s muser-e poked-e
motel-m gator-a again-i riser-s clang-c swash-a caked-e croft-c brink-b balmy-b fluke-f bagel-e boast-o snide-i
forth-t store-r foray-r gnash-a mould-u sorry-o phase-e creak-r oozed-d caged-d mango-g beast-e penny-e silty-i
jived-i shock-h icing-n junky-y chomp-o bingo-g final-i coyer-c clued-u paved-v mused-s spare-r liven-v which-i
lamer-e privy-r lofty-l junky-n joule-e mover-o ready-r leaky-l inked-e stile-i wider-w lever-l spook-s parer-p
scamp-p foist-s steal-s shunt-t prize-i troop-p flask-f potty-p growl-g hatch-c slink-k oiler-i idler-r cheat-t
thick-c cadge-d dryer-e scary-y worst-r hated-a sheen-h whelp-h paddy-p stock-o poled-o force-o soupy-y paste-s
sauce-c biked-d feted-d along-l aback-c faint-f plead-e panel-e witty-y gummy-u probe-p story-r flint-f biddy-b
tunic-n cleft-t bloat-l sheet-h piney-i seedy-y agave-e frank-n cubby-y pause-e basil-a prick-r clank-a bossy-b
spine-n sorer-s child-h eland-l pulse-s wined-d slick-c woozy-y bread-a stalk-l hotly-h trump-m haven-e rowed-o
snaky-k widen-n spade-d penal-e tooth-o spend-s waver-a guile-g pitch-c spire-i sandy-a cocky-o south-o gooey-g
elite-t plink-k dishy-d north-r pleat-a wince-n these-h weeny-y front-o sport-t pinch-n route-o timed-t prove-o
shied-h thorn-h sleek-s rouge-u beget-b lover-r homer-e taxer-r teach-h piste-s cruet-u shelf-h swirl-i there-t
dairy-i blade-e treed-t swish-w vixen-i fumed-u trout-r staid-a sager-s reuse-s cover-v surge-s waken-k stain-n
minty-y woozy-o baler-b shalt-l soppy-y arise-e bided-e sling-l frank-r clock-l drive-i leant-e reply-y lamed-e
demon-o hyper-r shone-s vault-u basin-b frame-e giant-n sited-t boxed-d surer-s crown-c waved-v homer-o hanky-n
paler-a bushy-u chose-h suite-s cable-a weary-y grime-r trail-t beret-b label-a domed-o drama-r taunt-a shout-t
wedge-d woody-d dunce-n scout-s liven-l bling-i clung-u flush-u terse-s kited-i dared-e welly-l pence-c tripe-r
fusty-t paler-r royal-l rearm-e renal-e sloop-p ramen-r baled-l hilly-l wired-w zilch-h larch-a rover-o cocky-k
chump-u riper-e shirk-h pasty-y spear-p shied-i homer-h grift-g skimp-m scope-e sleet-l bagel-a shady-y moose-m
salve-a alien-l wiped-d spank-a quail-u grate-r burka-u waken-a easel-l craze-a fused-d stark-t purge-u plume-e
hokey-e savoy-a rayon-o froth-t stage-a carve-e cubed-c porky-y proxy-r taken-e liege-g voter-r greet-r lapse-e
hooey-o glean-a hoary-h paste-p wafer-w rarer-a dated-e jowly-w dumpy-u dined-i blame-l wheat-a singe-g gully-y
chomp-p tough-h later-a tamed-a dirty-d comet-o taunt-n drain-r cargo-a mirth-m tiger-r solar-l place-a crept-e
woken-k baser-e rocky-c rabid-a zesty-t awing-n savor-a canal-n slake-l fined-e flick-c lippy-y booed-o motel-o
nanny-a taped-a cadet-c burnt-b direr-i codex-d tonic-n wader-d began-e thine-e otter-e pound-o mixed-e latex-e
alive-a anise-s lamer-r floor-l snout-u caged-e fuzzy-y hared-e shark-a clump-c pinky-n oared-e honed-h scour-o
laity-t dowdy-o shore-r waxer-a batty-y sheep-h spore-p poser-p musty-s outed-u newly-y tower-e sling-n nobly-y
tamed-m blase-e juice-e atone-e stick-c leant-n bowed-b taper-p caper-e heard-r honor-r peter-r sworn-s coned-d
grill-r dicey-i sheep-s crimp-r wooer-r biked-e lease-a ruler-e blind-d zoned-o slash-l heart-h belay-y ready-d
slurp-l bluer-e timed-m tamer-r chasm-a wrest-e shake-k gazed-e tweak-e furor-u grant-r slate-t grand-r wider-i
rayon-a caper-a forth-h clash-l boost-b tramp-r spilt-t vowel-l ripen-p sight-i swain-s would-o there-h sloth-l
peaky-y bawdy-b jolly-l porky-p grave-e salty-l spite-t farce-r cruet-r prove-p bulky-k cocky-y wiped-i sprat-t
brake-b bandy-y gripe-g arise-r outer-e silty-l scram-s saint-i chart-t furry-f riven-v padre-a champ-h spear-a
flock-f newer-w prove-e mayor-r fetch-c alert-l runty-t wince-i diary-r tuber-b frown-r huger-u blase-l rover-e
murky-r belie-b riven-e inset-n spark-r leafy-a gamed-d quack-a chute-h manse-a mince-c mommy-y midge-g pricy-p
clone-e tango-a spasm-a sauce-e tinge-e loamy-y briny-i frost-t paver-e mixer-r judge-d poled-p groat-r skate-t
wrath-r latch-c total-l aback-k stoop-p beady-b whizz-w pinup-n stoic-t grime-i rivet-v click-l sting-s auger-u
filth-t faker-a nicer-i muted-m deity-y refit-e liter-i ample-l waked-e plump-l grade-r faded-a poked-d croak-r
cider-d savor-o purge-r jaunt-u inked-k decal-l green-r berth-h frump-u waned-e tromp-r bonny-y crowd-r petty-y
scoot-c tenth-e flunk-f caved-d funky-u silky-k chewy-h chord-h shuck-k mower-r irony-r cider-r flair-a speak-e
droid-r cheat-e drift-i elate-t rimed-i cagey-y trump-p ditch-c ranch-a corny-r chill-i stent-e cheer-c bride-r
dinky-n bandy-b groin-g board-b hoped-o razed-d theme-t clued-e bidet-d laden-a prise-i prime-i picky-p whole-e
flunk-n chary-r baker-b hiker-k bleed-b parer-a caste-t flock-l tower-t shape-p three-r purer-p pared-e amaze-e
adage-e fusty-u caver-a haven-v prime-e grind-g realm-e power-p snarf-n reply-e brine-b block-o mused-u novel-v
patch-t black-a fired-d chose-o slack-c sweat-e roach-h baste-t shaky-y mowed-w pager-e balky-y natal-l relit-t
foray-f stone-o brave-r minty-t seamy-s abate-e bronc-b flare-e gunky-n slate-a swing-i chore-r amuse-u filed-f
stile-e foist-i bared-d clink-k liked-d peach-a payer-e waxen-a patch-h navel-v sauna-s round-u mooed-e stoke-o
hurry-y seedy-d phone-p drank-r bared-e judge-g grump-u worth-o oozed-e peaty-y flyer-l aimed-e sooth-o buddy-u
wacky-a silky-i sided-s orate-r boney-b corer-e homed-o rummy-u bread-d opted-d strum-s fairy-i hello-l cadge-a
hound-o lived-d trice-t lance-n think-k pared-r cargo-r scout-u malty-m along-a freak-r stuff-s palsy-l slurp-u
phase-a clime-l touch-h dozer-e paint-a piney-n smirk-k baker-a showy-s scant-c steer-s slunk-k guilt-i rouse-o
raven-a chord-r heady-d doped-e cater-c bloat-t lower-r lower-o sited-i tuner-r tiger-t treed-d stump-t spook-k
mourn-o stank-k could-l shake-a paler-e sager-e wrong-o clamp-p veiny-i ferny-y viper-p swain-i muser-m paver-p
sonar-r woven-e veiny-y eared-d shunt-u coral-o boney-e motor-m stern-r stunk-n hater-r whale-e bided-b stuck-t
wring-i plant-p poker-o filly-l snare-n grief-r birth-h slung-n meant-a telly-l fudge-d modal-o smoky-s brawl-a
arose-r chirp-h jaded-e cheat-c gorge-r cello-l plank-n skate-a swami-w faith-a stoop-t loopy-o canon-c grief-i
swear-s catty-c prude-p spore-o vowel-w brunt-u court-c chick-h stack-s sappy-a smote-t coder-r sward-d cheap-c
miser-e paste-t hover-o touch-c pinky-y stack-t slick-i liken-e count-o laity-i lowly-w debit-e stage-t baser-r
pally-y heart-t prose-p green-g alike-i anode-a piled-d miser-i swath-t feral-l shied-e spurt-r raved-e lowed-l
float-f relit-i truck-k flier-i aided-e fused-f leant-l skirt-s nutty-u kited-e early-l power-w perch-c churl-r
labor-a vouch-c white-t scoot-t shoot-t power-o riser-i snarf-r jolly-y jumpy-u mushy-m liked-e tonic-i stout-u
carry-a shrew-s boule-l haunt-u lolly-y filed-l lifer-r moldy-d trust-r rocky-o mince-e tamed-d glaze-e wrack-c
lager-g sandy-d birth-t abort-a blare-l satin-a table-a sulky-l biddy-y douse-s bluer-r slain-s sheet-s krill-i
druid-r plead-a stank-t wrest-t glide-e wheat-e hooky-o mowed-m stuff-u seize-i spicy-i snake-e remix-e meaty-e
ovine-e dusky-d folly-y snout-o holed-d fully-u stung-s elate-l cameo-e mange-e swain-w cause-a shark-k tired-r
filch-i worse-s flora-l hairy-a carob-a welly-e sooty-t pacer-e think-t dowry-y begat-e matey-e tally-t coral-l
louse-o shale-l blast-t viper-e flack-l scamp-a drain-i souse-e sloop-l clamp-c maple-l leant-t truce-r taser-t
found-d howdy-y stunk-k bulky-l grave-g token-e scary-c racer-e musty-t clomp-o sawed-w codex-o mopey-y pride-p
loamy-o orate-t chide-e dirty-t freak-k spork-s pecan-e gazed-d label-e civet-c cower-r pudgy-y riper-p caked-c
swamp-w tally-l mouse-s husky-k hound-u mucky-k ferny-r infer-r messy-y maple-a belch-e waded-a cared-c gushy-u
shame-s bogey-o crank-n broom-r tiled-e sever-s lager-a clink-l strew-s truth-r swath-w douse-e crazy-r above-a
vetch-t crude-r filch-c would-u baked-a repel-r crept-t beach-e spade-e gouge-o retch-e clack-k stone-t drawn-r
morph-r wised-e skink-s scarp-s edger-r thine-i baron-b bulky-b baton-n stare-a colic-i apple-l swift-i palsy-y
spoon-p gaped-a meaty-a cause-e canoe-e slice-s chute-e mercy-r washy-y toned-e venal-l while-l wreak-k naked-a
tinge-i doily-o biker-b sauce-s siren-e budge-b swore-e cited-c golem-e cabby-c livid-l tease-a hazed-d flash-l
ruder-u shell-h creel-r sheer-s blood-d stunk-u holey-h stilt-s trawl-t cowed-o bleak-b taker-a candy-c outed-t
bleat-l sheaf-e choke-e wined-e taint-i perch-e cargo-c boggy-b sadly-s stint-s earth-t moony-m sauce-u poach-p
pitch-h honed-d shady-a mated-m ghost-o scree-s lived-v covey-o boney-y wowed-o brick-r count-n godly-l jawed-a
wised-d sized-s baton-o cheap-h stamp-a lanky-y baked-k fudgy-u beard-d slake-s liner-i float-l gorge-e slink-n
gooey-o trash-h mired-m bunny-u bleat-t cubed-d corny-y laced-e other-r noise-o dicer-d bingo-i parka-p stoat-a
truth-u peaty-a savvy-a glade-l filet-l night-i booed-e flung-u whirl-r fresh-r brain-b waive-i caped-c grist-t
bated-a ledge-d porch-p tided-t lined-i paint-i penny-y dorky-y swine-w handy-d goner-r thorn-o forge-o pared-p
grate-e bleat-b leggy-y mewed-w plunk-u swipe-p trick-r fishy-y copse-s place-c scrip-r maxed-e flaky-f furze-u
choke-h moody-d stash-t coast-s wiled-d gusty-s tweed-t being-i biter-b sloth-t hoary-o count-c poled-d phone-h
spree-r party-a creek-k wader-a shunt-s windy-y sided-i tutor-u lived-e gravy-r cubic-i croon-c chimp-c forth-r
meter-t rainy-i spiny-s flair-l hello-e biped-d paste-a quest-u crawl-r wrote-t sowed-o hunky-n agile-a score-r
jelly-l blunt-u drown-r wrong-r cable-c fixer-r douse-u champ-m wager-a drake-e credo-c groat-g stent-n morph-o
gamer-r polar-l flour-l stern-s stoma-s cater-e scalp-c chain-a whose-s crust-r party-t yodel-l piety-y towel-l
slime-m vocal-o brace-b waked-d shuck-c gorse-s plonk-n close-s hated-h drunk-u fight-i porky-r chafe-c snide-e
guile-e sited-s chili-c diner-d pluck-l odder-r stool-t money-m wader-w boxed-o whole-h snack-a sabre-s vital-l
smelt-t porky-k owing-n party-r raker-k belay-e thank-n crank-k aired-d hardy-d gloat-g manic-m botch-o drunk-r
revel-v lousy-y hitch-c dread-e hunch-n owner-r brunt-b puree-u hoary-r scrim-r covet-v blast-l duchy-c champ-c
minty-i coach-h wound-d spent-n woven-w salty-s shape-e sally-l scree-c vouch-u gooey-y holey-l pager-r gorse-o
saggy-a agate-t quash-h stoic-s poesy-o clout-o coded-c fumed-d trend-r dairy-y drown-o moray-m swamp-s spite-i
pacer-a prise-p moony-y paled-a oaken-e style-e black-k totem-e hotel-l loner-n smash-a rabid-r taxed-d misty-m
grasp-r clomp-l trope-p manta-m flier-f viler-l since-i three-t fixer-f shock-s muggy-y chirp-i shack-k feast-t
beast-t hotly-o crude-u dishy-s smile-e trace-r taken-k dandy-n grasp-a flour-f wiped-e finch-h today-o retry-e
china-c manta-n prawn-a spate-p stamp-m clown-l grape-g berth-e stoma-o timer-r grope-r payee-a debit-i chaff-c
smock-c carob-c crave-r cared-d crisp-r bumpy-m laser-l chive-c cabal-l drone-n snort-n fully-f smith-i sling-s
slept-s mound-m shady-s mowed-o borer-e kinky-n stare-e token-t unwed-e prise-e dairy-a wiper-i prone-n marsh-a
drawl-d twain-a stash-h henge-g opted-t purse-p dinky-y latch-l house-e tango-n vowed-d poesy-y glide-l champ-a
shawl-h deity-e alter-r angle-e earth-r agape-e spake-a plane-e hooch-c fluff-l stiff-s wanly-w float-t foist-t
triad-i swoon-s pokey-k haunt-a cased-c clung-c prone-e campy-p glint-l where-h grift-r pitch-p stage-g broke-e
deity-d clunk-u wound-n crave-a campy-c grope-o cased-a chump-p peony-y trump-t moody-m tinny-y fused-e tulle-l
guppy-y dingy-n blown-b cover-r truck-r hawed-h inter-e spite-e sober-o scout-o amber-r third-r fiber-b shied-d
clued-d based-d skink-i bongo-b slept-e faked-f alter-a snaky-s grant-n guard-a boozy-y screw-r verge-g froth-r
biker-r canon-o gully-l reedy-r sizer-s snack-c caved-e tiled-l never-v glide-d weedy-d bronc-o happy-h fiber-r
mount-n manse-m fault-a hovel-o moult-l brawn-b diary-d triad-t maker-e dough-u pushy-u mourn-u flora-f cowed-c
blowy-b trash-s brute-b ruled-r stair-a favor-o saute-a piped-e dinky-d junky-k march-r court-o shout-u razed-a
creed-c thing-i boggy-y filch-h spied-i abase-s belle-l dandy-a mixed-m fount-f nosey-y tuber-e gunky-k threw-r
share-a slack-s gruel-r irate-r diver-v dizzy-d voted-e troth-r safer-s prank-r deity-t stack-k waged-w brace-r
thyme-h blame-b faced-e burst-u sleep-l sedge-g bloke-e lusty-s dread-a pored-e moral-o scalp-a bored-r south-u
caper-c shape-a fresh-s ozone-e wafer-r dried-e aided-a decal-c wager-w savor-s mirth-t riled-l shone-h graft-g
clash-h budge-u midge-e ruled-u route-e prove-r sting-i sharp-a dough-o pinky-p click-i wiser-s hewed-h crier-c
tabby-y super-u swash-h swarm-s scrub-r soled-e eking-n waver-r adore-a spool-p tangy-g abode-e swirl-r frock-k
favor-a snuck-u grail-l huger-e swath-s loyal-a crony-c slake-k nifty-t barge-g spoon-s heave-a cawed-d baser-s
anise-i oiler-l forty-o coped-d paint-t drive-r sulky-k crash-a brake-a sprat-s cowed-e sauna-n spike-e royal-o
study-u purer-e glare-a welly-w peaty-t irked-d cadre-e shear-h dicey-d fever-r tiler-r tater-e loath-o spine-e
puree-r mined-n steam-t blimp-l cameo-a hunky-u surly-r sough-h sound-o prize-p shank-s ozone-n peaky-a style-s
redid-i pansy-p carry-y false-a piped-d dishy-y lousy-o aimed-d luger-u kited-t wooer-w scorn-s storm-t flake-k
wormy-r pried-p voter-t short-r brush-h train-i spine-s waved-w paced-e groin-o cruet-c serve-s pinto-t hotel-h
harem-e ocher-e plant-l tower-w loped-o staph-a drawl-r nuked-e swept-t fried-i toady-d eased-s poesy-p putty-u
brake-k panel-n anime-e stoke-s leech-c thane-h grade-d gazed-a fetch-t fussy-y aware-e joist-s miner-m piece-i
smock-s wager-e irony-n gassy-a brute-r skill-s heady-a slunk-l ketch-t score-e curio-c glaze-g rivet-i cased-d
valve-a blare-b shirt-i ruing-i dozen-e raise-s vapor-a homed-h oiled-e scowl-o touch-o poser-s proud-p beaut-a
mover-e grain-i wheel-h pooch-c trust-s sadly-a dream-r picky-k wooed-d grist-r boule-u solar-r paled-p splay-s
money-y spork-r torte-o chalk-a feral-a jowly-l sired-r bendy-y wormy-o water-e spume-e filth-h slide-l widen-w
shift-h swank-k print-r muser-r retch-t sound-s reach-e harem-h frost-o taxed-a jumpy-m flush-f peony-n cause-u
found-u jewel-w diner-r loath-h shirt-r prune-n shank-h three-h liken-i spork-k dusky-s lifer-i front-n brier-e
cower-e beset-t feint-i belay-l seamy-e prick-k react-e fetal-l waved-e bloke-l groin-n shorn-o levee-v payee-p
brood-r peace-a spawn-p corer-c slung-u trick-i spell-e cloud-l charm-r mouse-e cluck-u scour-s poise-s pally-l
whose-e oaken-a diary-y short-o model-e print-p steed-t golly-g charm-h baler-l coven-n trill-r ditto-i homed-d
boxer-b mewed-d shout-h spume-p woven-v wised-i slunk-s twill-w punch-h chalk-c spate-e hence-n ailed-i stoke-e
cheek-c torch-h beech-b drain-n bated-e shire-r mound-n dingo-n gaudy-a tribe-e snafu-a capon-a opted-e flank-f
biter-i rowed-d toyed-o razor-o flunk-k shoot-h spray-a fixed-i rated-t badly-a tuner-e zingy-y prism-i gripe-p
gavel-l stork-t gland-d mouth-m perky-r stunk-s cared-e meant-t hound-n laxer-l retch-c pride-e swamp-m fried-d
treed-r blase-a grown-o hammy-y canto-n stile-l liver-l mooed-m quite-e slump-s lorry-o drake-a ditty-d speak-k
wiser-r cited-t booth-h swill-s chide-h print-i sewer-s drank-n craft-t bobby-y braid-d grape-p croup-c crown-n
foyer-f dully-d ocher-r flora-o drone-e humph-p waist-t paddy-y toyed-e chard-h gator-r chock-h fruit-u clean-a
oaten-a spoof-s crepe-c blend-n
