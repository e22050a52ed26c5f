i you your a the my to and sorry it is was will ill for of in on that me not with so but be have had
an at am are this we they he she his her its our their them him us im ive id youre dont didnt cant
wont isnt wasnt do did does done no yes or if as by up out off down over under from into onto about
after before again all any some one two three four five six seven eight nine ten first last next
then than now soon later today tomorrow yesterday never always just very too really what who how why
when where which there here can could would should may might must shall get got give gave given go
goes went gone come came make made put let see saw seen say said tell told know knew think thought
want need like love hate new old good bad big small please thanks thank oops fault mean meant
promise forgive apology apologize regret accident mistake blame excuse guilty honest honestly truly
deeply totally maybe been being were has more most less much many own other both each every only
also because while until without

able above absorb abuse ache acid acorn across act actor add admit adopt adore adult afraid age ago
agree ahead aid aim air airmail alarm album ale alien alike alive allow almost alone along already
amaze amber amends amount amphibian anchor angel anger angry animal ankle annoy answer ant antler
ants anvil apart ape apple apron aquarium arid arm armor army around arrive arrow art artist ash
ashes ask asleep ate attack attic aunt aunts author auto autumn awake award away awful axe baa baby
back bacon badge badger bag bagel bait bake baked baker bakery bald ball balloon banana band bandage
bang banjo bank bar barbecue barber bare barge bark barn barrel base bash bashed basket bat bath
bathe bathed bathrobe batman batter battle bay beach bead beak beam bean bear beard beast beat
beaten beautiful beaver bed bee beef beep beer beet beetle beg began begin behind bell belly below
belt bench bend bent berry beside best bet better between bicycle bike bill bin bind bird birthday
biscuit bit bite bitten bitter black blade blanket blast blaze bleach bleat blend bless blew blind
blink blizzard block blood bloom blossom blouse blow blown blue blush boar board boat body bog boil
boiled bold bolt bolted bomb bone bonfire bonnet boo book boom boot booted booze bore boring born
borrow borrowed boss bottle bottom bought boulder bounce bouquet bow bowl box boxed boy bra brain
branch brass brave bread break breakfast breath breeze brew brewed brick bride bridge bright bring
broke broken broom broth brother brought brown bruise brush bubble bubbles bucket bud buddy bug
build built bulb bull bump bumped bun bunch bundle bunny burger burial buried burn burned burnt burp
burrow burst bury bus bush busy butter butterfly button buy buzz bye cab cabbage cabin cable cactus
cafe cage cake calf call called calm camel camera camp canal candle candy cane cannon canoe canvas
cap cape captain car card care careful carp carpet carried carrot carry cart cartoon carve case cash
cast castle cat catch cattle caught cave cavern ceiling cell cellar cent ceremony chain chair chalk
change chant chap charge charm charred chart chase chased chat cheap cheat cheated check cheek cheer
cheese chef cherry chess chest chew chewed chick chicken child chill chime chin chip chirp chocolate
choir choke chomp chomped choose chop chopped chore chose chuck church cider circle circus city clam
clap class claw claws clay clean cleaned clear clever click cliff climb clip clipped cloak clock
close closed closet cloth clothes cloud clown club cluck clue coach coal coast coat cob cobra cod
coffee coffin coil coin cold collar color colt comb comet cone cook cooked cookie cooking cool coop
copied copy cord cork corn corner cost costume cot cottage cotton couch cough count counterfeit
cousin cover covered cow cowboy crab crack cracked craft crank crash crashed crate crawl crayon
crazy cream create creature creep creepy crew crib cried crime crisp crispy croak crop cropped cross
crow crowd crown cruel crumb crunch crush crushed crust cry cub cube cuddle cup cupcake curb cure
curl curse cursed curtain cushion cut cute dad daisy dam damage damaged damp dance danced danger
dare dark darling dash date daughter dawn day dead deaf deal dear death debt deceived deck deed deep
deer deliver den dent dented desert desk dessert destroy destroyed devil dew diamond dice die died
dig dim dime dine dinner dip dipped dirt dirty dish dismissed ditch dive dizzy dock doctor doe dog
doll dollar dolphin donate donkey doodle doom door dot double dough dove doze dozen drag dragon
drain drank draw drawer drawn dream drenched dress dressed drew dried drill drink drip drive driver
drop dropped drove drown drowned drum drunk dry duck dug dull dumb dump dumped dune dunk dunked dust
duty dwarf dye dyed eagle ear early earn ears earth east easy eat eaten edge eel egg eggs elbow
elephant elf elk else embarrassed embrace employed empty end enemy engine enjoy enough envelope
equal erase escape even evening ever evil exact exploded extra eye eyes fabric face fact fail failed
faint fair fairy fake faked fall false family famous fan fancy fang far farm farmer fart fast fat
father faucet favorite fear feast feather feathers fed fee feed feel feet feline fell felt fence
fern ferret fetch fever few field fig fight file fill film fin find fine finger fingers finish fire
fired fish fist fit fix fixed flag flame flames flap flash flat flatten flavor flea flew flight
fling flip float flock flood flooded floor flour flow flower flowers flu fluffy flush flushed flute
fly foal foam fog fold folded food fool fooled foot force forest forever forge forged forget forgot
fork form fort fortress found fowl fox frame free freeze fresh fridge fried friend fries fright frog
front frost frosting froze frozen fruit fry fudge full fun funeral funny fur furry game gap garage
garbage garden garlic gas gate gear gem genie gentle germ ghost ghosts giant gift giggle giraffe
girl glad glass glove gloves glow glue glued gnaw goal goat gold goldfish golf goose gown grab
grabbed grain grandma grant grape grass grave gravel gravy gray grease great green grew grill
grilled grin grind grip grizzly groan groom gross ground grow growl grown grunt guard guess guest
guide guitar gulp gum gun guppy gut guy habit hair hairy half hall ham hammer hamster hand handle
hands hang happy hard hare harm harp harvest hat hatch haul haunt haunted hawk hay head heal heap
hear heard heart heat heated heaven heavy hedge heel held hello helmet help hen herb herd hero hid
hidden hide high hike hill hint hip hippo hire hired hiss hit hive hog hold hole holiday hollow home
honey honk hood hoof hook hoop hoot hop hope hops horn horns horrible horse hose hospital hot hotel
hound hour house hover howl hug huge hugged hum human hump humps hung hungry hunt hurl hurry hurt
husband hush hut ice icing icy idea idiot ignite inch indoor ink inn insect insects inside insult
invent invite iron ironed island itch ivy jab jacket jail jam jar jaw jazz jeans jeep jelly jet
jewel job jog join joke joy judge jug juice jump jumped jungle junk kayak keep kept ketchup kettle
key keys kick kicked kid kids kill killed kind king kiss kissed kit kitchen kite kitten kitty knee
knife knight knit knock knocked knot lab lace lad ladder lady laid lake lamb lamp land lane lap
large latch late laugh laughed laundered laundry lava law lawn lay lazy lead leaf leak lean leap
learn lease leased leash leather leave leaves led left leg legs lemon lend lent lesson letter
lettuce liar library lick licked lid lie lied life lift lifted light lily limb lime line link lion
lip lips liquid list listen lit litter little live lizard llama load loaf loan lobster local locate
lock locked log long look loop loose lord lorry lose loss lost lot loud lovely low luck lucky
lullaby lumber lump lunch lung machine mad magic maid mail main mall man mane mango map marble march
mark market married marry marsh mash mashed mask mast mat match mate mattress meadow meal meat medal
meet melody melon melt melted mend mended menu meow mercy mess message messy met metal mice middle
mile milk mill mind mine mint minute mirror miss missing mist mitten mix mixed moat mole mom monarch
money monkey monster month moo mood moon moose mop mopped morning moss moth mother motor mountain
mouse mouth move moved movie mow mowed mud muddy muffin mug mule mum munch murder mush mushroom
music mustache mustard mutt nail nailed naked name nanny nap napkin narrow nasty naughty navy near
neat neck necklace needle neigh neighbor nephew nest net news nibble nibbled nice nickel niece night
nod noise none noodle noon north nose note nothing novel number nun nurse nut nuts oak oar oat ocean
odd offer office often oil oink okay olive once onion open opened opera orange order ordered origami
otter ouch outside oven owe owed owl owner ox oyster pack package packed pad paddle page paid pail
pain paint painted pair pal palace pale palm pan pancake panda panic pants paper parcel pardon
parent park parrot part party pass past pasta paste pastry pat patch path paw paws pay pea peace
peach peak peanut pear peck peel peep pen pencil penguin penny people pepper perfect person pet
petal petals phone phony photo piano pick picked pickle pickled picnic picture pie piece pig pigeon
piglet pile pill pillow pilot pin pinch pinched pine pink pint pipe pirate pit pity pizza place
plain plan plane plank plant planted plants plastic plate platter play played pluck plug plum pocket
poem point pointy poison poke poked pole police polish polly pond pony poodle pool poop poor pop
popped poppy porch pork port portrait post posted poster pot potato pound pour poured powder power
prank pray present press pretend pretty price pride prince princess print printed printer prison
prize proud pub pudding puddle puff pull pulled pump pumpkin punch punched punt pup puppet puppy
purchase pure purple purr purse push pushed puzzle quack queen quest question quick quiet quilt quit
quite quiz rabbit race rack radio raft rag rage rail rain rainbow raise raisin rake raked ram ran
ranch rang rap rare rash rat rattle raven raw razor reach read ready real red reel reindeer relative
remove rent rented repair repay replace reptile rescue rescued rest return rib ribbit ribbon rice
rich ride right rim ring rinse rinsed rip ripe ripped rise river road roar roast roasted rob robbed
robe robin robot rock rocket rod rode rodent roll rolled romance roof room rooster root rope rose
rot rotten rough round row royal rub rubber rubbish rude rug ruin ruined rule ruler rum run rung
rush rust sack sacked sad saddle safe sail sailor salad sale salmon salt salty same sand sandwich
sang sank sat sauce sausage save saved scale scales scar scare scared scarf scary scent scented
school scissors scoop scorched score scratch scratched scream screw scrub scrubbed sea seal sealed
search seat second secret seed seeds seek seem selfish sell send sent serpent serve set sew sewed
sewer shade shadow shake shame shamed shampoo shape share shared shark sharp shattered shave shaved
shed sheep sheet shelf shell shield shine shiny ship shirt shock shoe shoes shook shoot shop shore
short shot shout shove shovel show shower shrank shred shrimp shrink shrub shut shy sick side siesta
sigh sign silk silly silver simmer sin sing singer sink sip sir sister sit size sizzle skate sketch
ski skin skip skirt skull skunk sky slam slap slapped sled sleep sleepy sleeve slept slice sliced
slide slim slime slip slipped slipper slow slug smack smacked smart smash smashed smell smelly smile
smoke smooth snack snail snake snap snatch sneak sneeze sniff snooze snore snout snow soak soaked
soap soapy sock soda sofa soft soggy soil soiled sold solid son song sore sort soul sound soup sour
south space spade spare spark speak spear speed spell spend spent spice spider spike spill spilled
spin spirit spit splash splat split spoil spoiled spoke sponge spook spooked spooky spoon sport spot
spray sprayed spring sprout spy square squash squashed squawk squeak squeeze squid squirrel squish
squished stab stable stack stag stage stain stained stair stairs stale stallion stamp stand star
stare start stash stashed stay steak steal steam steamed steel stem step stepped steps stew stick
sticky still sting stink stir stitch stole stolen stomach stomp stomped stone stood stool stop store
stored storm story stove strange straw stream street string strong struck stuck study stuff stuffed
stump stupid sub suck suds sugar suit summer sun sung sunk supper sure surf surprise swam swamp swan
swap sweat sweater sweep sweet swept swim swine swing sword syrup tabby table tack tackle tackled
taco tag tail take taken tale talk tall tame tan tank tap tape taped tar tart taste tasted tasty tax
taxi tea teach team teapot tear tears tease teased teddy teeth tennis tent terrible test text theft
thick thief thin thing thorn thorns thread threw throat throne through throw thrown thumb thump
thunder tick ticket tickle tickled tide tidy tie tied tiger tight tile timber time timer tin tiny
tip tire tired toad toast toasted toaster toe toes toilet tomato tomb ton tongue tonight took tool
tooth top torch torched tore torn toss tossed touch touched tough toupee tour tow towel tower town
toy track tractor trade traded trail train trap trapped trash trashed tray treasure treat tree trees
trick tricked tried trim trimmed trip tripped troll trophy trot trouble trousers trout truck true
trumpet trunk trust truth try tub tube tug tulip tuna tune tunnel turkey turn turned turnip turtle
tweet twice twig twin twist type typo ugly umbrella uncle underground unicorn untie upon upset use
used useless van vanish vase vault vegetable veggie vehicle veil vest vet video vine vinegar violin
visit voice vomit vow wag wage wagon waist wait wake walk walked wall wallet walnut wand war warm
warn wart wash washed wasp waste watch water watered wave wax waxed way weak weapon wear weasel
weather weave web wed wedding weed weeds week weep weird well west wet whack whacked whale wheat
wheel wheels whip whisker whiskers whistle white whole wick wicked wide wife wig wild win wind
window windy wine wing wings wink winter wipe wiped wire wise wish witch wizard woke wolf woman won
wood wooden woof wool word wore work world worm worry worse worst worth wound wow wrap wrapped wreck
wrecked wrist write wrong wrote yacht yam yank yard yarn yawn year yeast yell yellow yet yogurt yolk
young yours yourself yuck yummy zap zebra zero zip zombie zone zoo zoom
