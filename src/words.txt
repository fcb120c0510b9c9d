the a an of to in and or but so as at by for from on with into if that this it I you he she we they
me him her us them my your his its our their is are was were be been am has have had do does did
will would can could shall should may might must not no yes all any some each every both few many
much more most less least such other own same one two three four five six seven eight nine ten who
whom whose what which when where why how than then there here now once twice again ever never always
often soon still yet just only even also too very quite rather almost up down out off over under
above below about after before since until while through across along among around behind beside
between beyond during near past toward upon within without against amid unless though although
because whether nor these those mine yours hers ours theirs myself itself himself herself oh ah alas
lo O don't can't won't isn't it's I'm I'll I've didn't let's that's we're you're good new old great
little long high small large big young first last next best better worse worst true false right
wrong real sure free full whole half early late far away back well enough together alone today
tonight tomorrow yesterday perhaps maybe indeed instead thus hence forever nothing something
anything everything nobody someone anyone everyone none else man men woman women child children
people life lives wife wives self foot feet tooth teeth mouse mice leaf leaves knife wolf wolves
thief sheep deer geese goose oxen ox go goes going gone went come came coming get got getting make
made making know knew known think thought see saw seen seeing say said take took taken taking give
gave given giving find found tell told feel felt leave left leaving keep kept let begin began begun
bring brought write wrote written writing sit sat sitting stand stood lose lost losing pay paid meet
met set lead led understand speak spoke spoken read spend spent grow grew grown win won winning
teach taught buy bought send sent build built fall fell fallen cut rise rose risen rising drive
drove driven break broke broken wear wore worn choose chose chosen seek sought throw threw thrown
catch caught draw drew drawn forget forgot forgive fight fought hold held hear heard run ran running
mean meant put eat ate eaten drink drank drunk sing sang sung sleep slept swim swam fly flew flown
flies ride rode hide hid hidden shake shook shine shone steal stole stolen wake woke weep wept sweep
swept blow blew blown feed fed flee fled hang hung lay laid lie lying lit sell sold shoot shot shut
sink sank sunk slide slid spin spun split spread spring sprang stick stuck sting stung strike struck
swear swore sworn swing swung tear tore torn weave wove woven bend bent bind bound bite bit bleed
bled burst cast cling clung creep crept deal dealt dig dug dwell dwelt fling flung freeze froze
frozen hit hurt kneel knelt lend lent quit rid shed done doing being having dying time day night
year world way thing hand eye heart word name home house friend mind soul sun moon star sky sea
earth wind fire water light shadow dream song story tale book page letter line poem verse rhyme
voice sound music tune note face head arm leg ear nose mouth lip hair skin bone body finger thumb
toe knee neck throat tongue brow cheek chin shoulder breath mother father son daughter sister
brother girl boy baby lady lord king queen prince uncle aunt niece husband lover stranger neighbor
guest host poet writer reader author artist singer teacher doctor nurse sailor soldier farmer hunter
master servant fool saint sinner angel devil ghost god giant witch wizard knight maid monk nun
priest judge clerk crowd family nation country city town village street road path lane trail bridge
gate door window wall floor roof room hall stair tower castle church temple school shop inn hotel
market garden field farm meadow forest wood tree branch root seed flower lily daisy tulip thorn weed
bush oak elm ash pine fern reed vine hill mountain valley river stream lake pond pool ocean shore
coast beach island isle tide wave cave cliff rock stone sand desert cloud storm rain snow mist fog
frost morning evening noon dawn sunset hour minute moment second week month season summer winter
autumn age era end edge side top part piece place point corner center middle circle ring shape form
color size number kind sort type fact truth idea reason cause question answer problem riddle puzzle
secret mystery lesson rule law order plan art craft skill game toy joke trick gift prize price cost
coin dollar penny fortune treasure jewel gem pearl crown throne sword shield spear arrow bow gun war
battle army enemy victory hope fear joy sorrow pain pleasure passion desire wish need love doubt
faith belief spirit nature power force duty honor virtue sin crime fault error danger chance fate
future history memory habit manner mood sense sight view scene image picture mirror sign signal
message mark tone silence noise echo bird cat dog horse cow pig hen duck owl crow dove swan hawk
eagle lark wren robin raven fox lion tiger bear hare rat bat ant bee moth wasp worm snake toad frog
whale seal otter eel crab goat lamb mule ape beast animal creature insect spider wing tail feather
nest egg shell horn paw claw apple pear plum peach lemon lime grape berry cherry fig nut bean pea
onion olive oat cake pie tart loaf meal dinner supper feast wine ale beer tea cup glass bottle bowl
dish plate spoon fork pot pan jar jug box bag basket table chair bed desk seat sofa shelf lamp
candle clock bell key lock chain rope string thread needle pin nail tool axe wheel engine machine
car cart train boat ship sail oar raft coat hat cap dress shirt shoe boot sock glove robe gown veil
cloak pocket button ribbon paper pen ink map card list test task job trade journey trip tour step
route mile inch yard ton unit item term title theme topic detail issue event effect result action
motion notion opinion option mission vision version station relation emotion attention intention
condition position possession situation tradition illusion occasion decision creation solution
sentence passage phrase language novel essay chapter hero idol icon idiot liar rogue villain heir
owner leader member partner person human citizen student officer captain pilot agent rival victim
witness slave tribe race class group team band choir club state union empire realm region area land
ground soil planet heaven hell universe space atom metal iron flame spark ember coal oil drop bubble
breeze gale thunder rainbow ray beam shade hue tint scent odor taste flavor smile sigh kiss laugh
whisper prayer oath vow promise curse spell charm wonder miracle marvel terror horror trouble burden
wound scar fever illness cure death birth grave tomb ruin youth beauty glory mercy pity shame anger
envy pride grief delight comfort courage wisdom folly freedom liberty justice peace marriage wedding
bride groom match pair couple heap pile load lot dot spot hole gap pit den hut tent barn cabin
cottage attic cellar kitchen office prison palace harbor port dock fence hedge ditch bank slope peak
ridge summit depth height length width weight strength rhythm myth hymn nymph lynx quiz quest quill
quilt quirk quote quarter square squirrel equal jaw jam jest jet jinx jacket jungle jury zone zoo
zero zebra maze haze blaze dozen tax text index exit exile example excuse expert oxygen luxury
anxiety volume value vessel visitor vowel violin violet velvet vapor vase vein vice avenue sieve
ease aisle aria audio oasis radio studio piano opera drama stage actor dancer film photo flute drum
harp trumpet twig twin twist trunk trend trust thrill shrub script strand strip strap strain stress
stretch scrap scratch switch patch sketch torch porch birch marsh cloth broth froth fifth sixth
tenth ninth third want look use work call try ask seem help talk turn start show play move like live
believe happen include continue learn change watch follow create allow add open walk offer remember
consider appear wait serve die expect stay reach kill remain suggest raise pass report decide pull
return explain carry develop agree receive thank join share close enter listen cry shout touch hate
care rest matter miss notice dance jump climb roll rush hurry wander roam float drift flow pour burn
glow gleam fade melt boil cook bake smell wash clean fill empty cover fold tie lift push press pick
pack paint print count measure save waste earn owe borrow gain fail finish cease pause linger settle
arrive depart travel visit greet invite marry please tease amuse annoy bore tire worry scare alarm
warn blame praise admire adore deny refuse accept insist resist assist attend intend pretend defend
depend demand command obey lack suffer heal mourn pray bless swallow breathe stare gaze glance peer
search hunt chase escape avoid rescue guard protect attack destroy crush crash smash knock kick toss
dash mix fix relax vex amaze seize squeeze buzz quake require inquire acquire enjoy reject imagine
realize reveal conceal discover invent prove solve guess argue discuss describe declare claim
mention repeat reply recite study treat hire retire restore repair mend alter shift arrange gather
scatter spill shower shiver tremble shudder shatter flutter mutter murmur utter roar howl hiss moan
groan yell scream chant lean stoop crawl march stroll dare risk tempt lure seduce deceive cheat
haunt hint ignore inspire endure exist possess acknowledge contain retain attain obtain sustain
entertain remind resent relate release relieve remove renew reward yield yearn thirst starve dine
toil plant bloom blossom ripen wither perish vanish sparkle twinkle dazzle darken soften tend heed
hail aim unite divide select elect erase edit stop slip skip grin nod hum beg rob rub hug tap pat
chat stir sip dip rip wrap trap snap clap swap knit fit admit omit regret prefer occur drag grab
scan sob tan sweet soft slow quick bright dark deep cold warm cool clear calm fair fine wise brave
bold proud rich poor wild strange plain neat sharp short strong weak rare pure pale safe wide loud
quiet tight fresh firm swift smooth rough harsh nice rude keen dear sad glad mad bad happy easy
heavy angry busy lazy merry ready lucky hasty steady silent honest certain sudden entire eternal
final usual actual general natural perfect complete exact direct constant patient intense sincere
serene serious curious anxious famous nervous jealous joyful careful hopeful graceful faithful
beautiful endless restless tender bitter eager modest mere sole dim grim vain odd lone universal
absolute distant decent innocent recent severe strict stern solemn polite immense vivid vague red
blue green white black brown gray yellow pink gold golden silver purple hot dry wet thin thick fat
tall low flat round hard dead alive asleep awake aware afraid ashamed able ill sick tired blind deaf
mute dull sour stale ripe raw bare naked nude tiny huge vast grand noble royal holy sacred divine
evil cruel gentle gently simple simply single double humble idle ideal lonely lovely lively silly
ugly pretty witty dirty dusty misty rainy sunny stormy windy snowy shiny noisy rosy hazy dizzy fuzzy
crazy cozy foxy sly shy wry spry tidy weary dreary hungry thirsty guilty worthy mighty tame sane
insane inner outer upper main major minor senior ancient modern common special public private social
moral mortal fatal vital total normal formal loyal local rural urban native foreign northern
southern eastern western north south east west different important possible impossible similar
present absent unknown unseen unsaid untold unsure unkind unfair unique useless senseless timeless
tireless heartless homeless nameless harmless helpless hopeless sleepless truly wholly fully duly
daily nightly hardly nearly mostly partly likely aloud aside ahead apart anew afar ashore astray
aloft abroad inside outside onto unto indoors nowhere somewhere somehow sometimes anyway otherwise
therefore however neither either another several plenty hundred thousand million eleven twelve
twenty thirty forty fifty sixty air ice dust dirt mud clay grass moss hay straw corn wheat rice
bread butter cheese meat fish milk cream honey sugar salt soup stew toast fruit food coffee juice
blood flesh sweat smoke steam steel tin brass silk wool cotton linen lace wax glue money wealth
health luck fun news weather heat dew dusk twilight midnight sunlight moonlight sunshine darkness
kindness sadness madness happiness sweetness stillness goodness weakness business knowledge science
poetry prose fiction nonsense patience innocence absence presence distance instance essence
existence experience interest evidence advice grace bliss zeal zest jazz fizz fuzz awe woe ire ego
ode ore eve aye nay hey hello farewell goodbye amen thee thou thy thine hath doth tis ere oft yon
sir madam mom dad lad lass pal kin folk chap elf imp elves tact wit grit gist lust rust crust thrust
trim slim prim shrill brisk crisp stiff stark smart blunt blank frank plump damp limp tilt lilt wilt
lint stint glint flint sprint mint dint slant rant grant dent rent vent pest vest chest crest mess
chess loss boss cross gloss fuss hush lush blush brush flush sash lash rash trash flash splash mesh
itch pinch arch starch latch hatch thatch shh hmm times days nights years worlds ways things hands
eyes hearts words names homes houses friends minds souls suns moons stars skies seas earths winds
fires waters lights shadows dreams songs stories tales books pages letters lines poems verses rhymes
voices sounds tunes notes faces heads arms legs ears noses mouths lips hairs skins bones bodies
fingers thumbs toes knees necks throats tongues brows cheeks chins shoulders breaths mothers fathers
sons daughters sisters brothers girls boys babies ladies lords kings queens princes uncles aunts
nieces husbands lovers strangers neighbors guests hosts poets writers readers authors artists
singers teachers doctors nurses sailors soldiers farmers hunters masters servants fools saints
sinners angels devils ghosts gods giants witches wizards knights maids monks nuns priests judges
clerks crowds families nations countries cities towns villages streets roads paths lanes trails
bridges gates doors windows walls floors roofs rooms halls stairs towers castles churches temples
schools shops inns hotels markets gardens fields farms meadows forests woods trees branches roots
seeds flowers lilies daisies tulips thorns weeds bushes oaks elms ashes pines ferns reeds vines
hills mountains valleys rivers streams lakes ponds pools oceans shores coasts beaches islands isles
tides waves caves cliffs rocks stones sands deserts clouds storms rains snows mists fogs frosts
mornings evenings noons dawns sunsets hours minutes moments seconds weeks months seasons summers
winters autumns ages eras ends edges sides tops parts pieces places points corners centers middles
circles rings shapes forms colors sizes numbers kinds sorts types facts truths ideas reasons causes
questions answers problems riddles puzzles secrets mysteries lessons rules laws orders plans arts
crafts skills games toys jokes tricks gifts prizes prices costs coins dollars pennies fortunes
treasures jewels gems pearls crowns thrones swords shields spears arrows bows guns wars battles
armies enemies victories hopes fears joys sorrows pains pleasures passions desires wishes needs
loves doubts faiths beliefs spirits natures powers forces duties honors virtues sins crimes faults
errors dangers chances fates futures histories memories habits manners moods senses sights views
scenes images pictures mirrors signs signals messages marks tones silences noises echoes birds cats
dogs horses cows pigs hens ducks owls crows doves swans hawks eagles larks wrens robins ravens foxes
lions tigers bears hares rats bats ants bees moths wasps worms snakes toads frogs whales seals
otters eels crabs goats lambs mules apes beasts animals creatures insects spiders wings tails
feathers nests eggs shells horns paws claws apples pears plums peaches lemons limes grapes berries
cherries figs nuts beans peas onions olives oats cakes pies tarts meals dinners suppers feasts wines
ales beers teas cups glasses bottles bowls dishes plates spoons forks pots pans jars jugs boxes bags
baskets tables chairs beds desks seats sofas lamps candles clocks bells keys locks chains ropes
strings threads needles pins nails tools axes wheels engines machines cars carts trains boats ships
sails oars rafts coats hats caps dresses shirts shoes boots socks gloves robes gowns veils cloaks
pockets buttons ribbons papers pens inks maps cards lists tests tasks jobs trades journeys trips
tours steps routes miles inches yards tons units items terms titles themes topics details issues
events effects results actions motions notions opinions options missions visions versions stations
relations emotions attentions intentions conditions positions possessions situations traditions
illusions occasions decisions creations solutions sentences passages phrases languages novels essays
chapters heroes idols icons idiots liars rogues villains heirs owners leaders members partners
persons humans citizens students officers captains pilots agents rivals victims witnesses slaves
tribes races classes groups teams bands choirs clubs states unions empires realms regions areas
lands grounds planets heavens hells universes spaces atoms metals irons flames sparks embers coals
oils drops bubbles breezes gales rainbows rays beams shades hues tints scents odors tastes flavors
smiles tears sighs kisses laughs whispers prayers oaths vows promises curses spells charms wonders
miracles marvels terrors horrors troubles burdens wounds scars fevers illnesses cures deaths births
graves tombs ruins youths beauties glories mercies griefs delights comforts follies freedoms
liberties marriages weddings brides grooms matches pairs couples heaps piles loads lots bits dots
spots holes gaps pits dens huts tents sheds barns cabins cottages attics cellars kitchens offices
prisons palaces harbors ports docks fences hedges ditches banks slopes peaks ridges summits depths
heights lengths widths weights strengths rhythms myths hymns nymphs lynxes quizzes quests quills
quilts quirks quotes quarters squares squirrels equals jaws jams jests jets jinxes jackets jungles
juries zones zoos zeros zebras mazes hazes blazes dozens taxes texts indexes exits exiles examples
excuses experts luxuries anxieties volumes values vessels visitors vowels violins violets velvets
vapors vases veins vices avenues sieves aisles arias radios studios pianos operas dramas stages
actors dancers films photos flutes drums harps trumpets twigs twins twists trunks trends trusts
thrills shrubs scripts strands strips straps strains stresses stretches scraps scratches switches
patches sketches torches porches birches marshes cloths broths froths fifths sixths tenths ninths
thirds loaves shelves knives thieves wants looks uses works calls tries asks seems helps talks turns
starts shows plays moves likes believes happens includes continues learns changes watches follows
creates allows adds opens walks offers remembers considers appears waits serves dies expects stays
reaches kills remains suggests raises passes reports decides pulls returns explains carries develops
agrees receives thanks joins shares closes enters listens cries shouts touches hates cares rests
lasts matters misses notices dances jumps climbs rolls rushes hurries wanders roams floats drifts
flows pours burns glows gleams fades melts boils cooks bakes smells washes cleans fills empties
covers folds ties lifts pushes presses picks packs paints prints counts measures saves wastes earns
owes borrows gains fails finishes ceases pauses lingers settles arrives departs travels visits
greets invites marries pleases teases amuses annoys bores tires worries scares alarms warns blames
praises admires adores denies refuses accepts insists resists assists attends intends pretends
defends depends demands commands obeys owns lacks suffers heals mourns prays blesses swallows
breathes stares gazes glances peers searches hunts chases escapes avoids rescues guards protects
attacks destroys crushes crashes smashes knocks kicks tosses dashes mixes fixes relaxes vexes amazes
seizes squeezes buzzes quakes requires inquires acquires enjoys rejects imagines realizes reveals
conceals discovers invents proves solves guesses argues discusses describes declares claims mentions
repeats replies recites studies treats hires retires restores repairs mends alters shifts arranges
gathers scatters spills showers shivers trembles shudders shatters flutters mutters murmurs utters
roars howls hisses moans groans yells screams chants leans stoops crawls marches strolls dares risks
tempts lures seduces deceives cheats haunts hints ignores inspires endures exists possesses
acknowledges contains retains attains obtains sustains entertains reminds resents relates releases
relieves removes renews rewards yields yearns thirsts starves dines toils plants blooms blossoms
ripens withers perishes vanishes sparkles twinkles dazzles darkens softens tends heeds hails eases
aims unites divides selects elects erases edits stops slips skips grins nods hums begs robs rubs
hugs taps pats chats stirs sips dips rips wraps traps snaps claps swaps knits fits admits omits
regrets prefers occurs drags grabs scans sobs tans wanted looked used worked called tried asked
seemed helped talked turned started showed played moved liked lived believed happened included
continued learned changed watched followed created allowed added opened walked offered remembered
considered appeared waited served died expected stayed reached killed remained suggested raised
passed reported decided pulled returned explained carried developed agreed received thanked joined
shared closed entered listened smiled laughed cried shouted sighed whispered kissed touched hoped
feared loved hated wished needed dreamed wondered doubted trusted cared minded rested ended lasted
mattered missed noticed danced jumped climbed rolled rushed hurried wandered roamed sailed floated
drifted flowed poured rained burned glowed gleamed faded melted boiled cooked baked tasted smelled
washed cleaned filled emptied covered folded tied lifted pushed pressed picked packed placed pointed
painted printed counted measured saved wasted earned owed borrowed gained failed finished ceased
paused lingered settled arrived departed traveled visited greeted invited married pleased teased
amused annoyed bored worried scared alarmed warned blamed praised admired adored desired denied
refused accepted insisted resisted assisted attended intended pretended defended depended demanded
commanded ordered obeyed ruled owned lacked suffered healed mourned prayed blessed cursed swallowed
breathed stared gazed glanced peered searched hunted chased escaped avoided rescued guarded
protected attacked destroyed ruined crushed crashed smashed knocked kicked tossed dashed mixed fixed
relaxed vexed amazed seized squeezed buzzed quaked required inquired acquired enjoyed judged
rejected imagined realized revealed concealed discovered invented proved solved guessed reasoned
argued discussed described declared stated claimed noted mentioned repeated replied answered recited
quoted signed named spelled studied trained tested treated traded hired retired restored repaired
mended altered shifted shaped formed arranged gathered scattered spilled showered shivered trembled
shuddered shattered fluttered muttered murmured uttered roared howled hissed moaned groaned yelled
screamed chanted sounded echoed leaned bowed stooped crawled marched strolled dared risked tempted
lured seduced deceived cheated tricked fooled haunted hinted ignored inspired endured existed
possessed acknowledged contained retained attained obtained sustained entertained reminded resented
related released relieved removed renewed rewarded honored yielded yearned thirsted starved feasted
dined toiled planted bloomed blossomed ripened withered perished vanished sparkled twinkled dazzled
darkened softened tended heeded hailed eased aimed united divided selected elected erased edited
stopped dropped stepped slipped tripped skipped grinned nodded hummed begged robbed rubbed hugged
tapped patted chatted planned stirred sipped dipped ripped wrapped trapped snapped clapped swapped
shopped spotted knitted fitted admitted omitted regretted preferred occurred stripped dragged
grabbed scanned sobbed sinned tanned wanting looking using working calling trying asking seeming
helping talking turning starting showing playing moving liking living believing happening including
continuing learning changing watching following creating allowing adding opening walking offering
remembering considering appearing waiting serving expecting staying reaching killing remaining
suggesting raising passing reporting deciding pulling returning explaining carrying developing
agreeing receiving thanking joining sharing closing entering listening smiling laughing crying
shouting sighing whispering kissing touching hoping fearing loving hating wishing needing dreaming
wondering doubting trusting caring minding resting ending lasting mattering missing noticing dancing
jumping climbing rolling rushing hurrying wandering roaming sailing floating drifting flowing
pouring raining burning glowing gleaming fading melting boiling cooking baking tasting smelling
washing cleaning filling emptying covering folding tying lifting pushing pressing picking packing
placing pointing painting printing counting measuring saving wasting earning owing borrowing gaining
failing finishing ceasing pausing lingering settling arriving departing traveling visiting greeting
inviting marrying pleasing teasing amusing annoying boring tiring worrying scaring alarming warning
blaming praising admiring adoring desiring denying refusing accepting insisting resisting assisting
attending intending pretending defending depending demanding commanding ordering obeying ruling
owning lacking suffering healing mourning praying blessing cursing swallowing breathing staring
gazing glancing peering searching hunting chasing escaping avoiding rescuing guarding protecting
attacking destroying ruining crushing crashing smashing knocking kicking tossing dashing mixing
fixing relaxing vexing amazing seizing squeezing buzzing quaking requiring inquiring acquiring
enjoying judging rejecting imagining realizing revealing concealing discovering inventing proving
solving guessing reasoning arguing discussing describing declaring stating claiming noting
mentioning repeating replying answering reciting quoting signing naming spelling studying training
testing treating trading hiring retiring restoring repairing mending altering shifting shaping
forming arranging gathering scattering spilling showering shivering trembling shuddering shattering
fluttering muttering murmuring uttering roaring howling hissing moaning groaning yelling screaming
chanting sounding echoing leaning bowing stooping crawling marching strolling daring risking
tempting luring seducing deceiving cheating tricking fooling haunting hinting ignoring inspiring
enduring existing possessing acknowledging containing retaining attaining obtaining sustaining
entertaining reminding resenting relating releasing relieving removing renewing rewarding honoring
yielding yearning thirsting starving feasting dining toiling planting blooming blossoming ripening
withering perishing vanishing sparkling twinkling dazzling darkening softening tending heeding
hailing easing aiming uniting dividing selecting electing erasing editing stopping dropping stepping
slipping tripping skipping grinning nodding humming begging robbing rubbing hugging tapping patting
chatting planning stirring sipping dipping ripping wrapping trapping snapping clapping swapping
shopping spotting knitting fitting admitting omitting regretting preferring occurring stripping
dragging grabbing scanning sobbing sinning tanning knows thinks sees says tells feels keeps brings
stands pays meets leads speaks reads spends grows teaches buys sends builds falls breaks wears seeks
throws catches draws fights holds hears means eats drinks sings sleeps weeps sweeps blows feeds
hangs sells shoots sinks springs stings swears swings bends binds bleeds clings creeps deals dwells
finds comes gets makes takes gives begins writes sits loses sets wins cuts rises drives chooses
forgets runs puts swims rides hides shakes shines steals wakes lies spins strikes weaves bites digs
hits knowing thinking saying telling feeling keeping bringing standing paying meeting leading
speaking reading spending growing teaching buying sending building falling breaking wearing seeking
throwing catching drawing fighting holding hearing meaning eating drinking singing sleeping weeping
sweeping blowing feeding hanging selling shooting sinking springing stinging swearing swinging
bending binding bleeding clinging creeping dealing dwelling finding sweetly softly slowly quickly
brightly darkly deeply coldly warmly coolly clearly calmly kindly fairly finely wisely bravely
boldly proudly richly poorly wildly strangely plainly neatly sharply shortly strongly weakly lightly
rarely purely palely safely widely closely loudly quietly tightly freshly firmly swiftly smoothly
roughly harshly nicely rudely keenly dearly highly sadly gladly madly badly happily easily heavily
angrily busily lazily merrily readily luckily hastily steadily really surely silently honestly
certainly suddenly secretly entirely eternally finally usually actually equally generally naturally
perfectly completely exactly directly constantly patiently intensely sincerely serenely seriously
curiously anxiously famously nervously jealously joyfully carefully hopefully gracefully faithfully
beautifully endlessly restlessly tenderly bitterly eagerly modestly merely solely dimly grimly
vainly oddly openly freely lately utterly universally absolutely distantly decently innocently
recently severely strictly sternly solemnly politely immensely vividly vaguely sweeter softer slower
quicker brighter darker deeper colder warmer cooler clearer calmer kinder fairer finer wiser braver
bolder prouder richer poorer wilder plainer neater sharper shorter stronger weaker lighter rarer
purer paler safer wider closer louder quieter tighter fresher firmer swifter smoother rougher
harsher nicer ruder keener dearer nearer higher sweetest softest slowest quickest brightest darkest
deepest coldest warmest coolest clearest calmest kindest fairest finest wisest bravest boldest
proudest richest poorest wildest strangest plainest neatest sharpest shortest strongest weakest
lightest rarest purest palest safest widest closest loudest quietest tightest freshest firmest
swiftest smoothest roughest harshest nicest rudest keenest dearest nearest highest
