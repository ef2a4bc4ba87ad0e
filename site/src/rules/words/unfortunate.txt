ache+ acid acne adrift afraid agony ailing alas alone anger angry angst ant+ armpit+ arrest+
arson+ ashes asleep awful awry bad bald banal bandit+ banned barf bat+ beast+ bed+ bedpan+ beet+
beg+ beware bile bill+ bin+ bite+ bitter blah+ blame+ bland bleak bleat+ blister+ bloat+ bloated
blob+ blot+ blunder+ boar+ bog+ bogus boil+ boo+ booger+ bore+ bored boring bowel+ brat+ brawl+
bribe+ broke broken brute+ bug+ bum+ bump+ bunion+ burden+ burn+ burnt burp+ bust butt+ chaos cheap
cheat+ chore+ clammy clog+ clot+ clown+ coffin+ cold+ con+ corpse+ cost+ cough+ crab+ cramp+ crap
crash crater+ creak+ creep+ crime+ cringe croak+ crook+ crud crude cruel crumb+ crust+ cry curse+
cursed daft damp danger+ dank dated dead debt+ decay+ defeat+ delay+ demon+ denial+ denied dense
dent+ denture+ despair+ devil+ diaper+ diet+ dim dire dirge+ dirt dirty disaster+ dismal dismay
dodgy dolt+ doom+ doomed dope+ doubt+ drab drag+ dragon+ drain+ drat dread+ dreary dregs drip+
drone+ drool+ droop+ drop+ dross dud+ dull dump+ dunce+ dung dust earwig+ eel+ empty error+ evicted
evil+ exam+ expired fail+ failed failure+ faint+ fake+ famine+ farce+ fart+ fatal fault+ fear+ fee+
feet felon+ feral fetid fever+ fiasco fib+ fiend+ filth fined fire+ fired fishy flab flaw+ flea+
flee+ flood+ flop+ flu fool+ foul fraud+ fret+ frog+ frown+ fume+ fungus futile gag+ gas gasp+ gassy
germ+ ghastly ghost+ ghoul+ gloat+ gloom glum gnat+ goat+ goblin+ goo goof+ goon+ gout grave+
grease+ greasy greed grief grim grime grimy gripe+ groan+ groin+ gross growl+ grub+ grudge+ grump+
grunt+ guilt guilty gunk gut+ gutter+ hairy harm+ harsh hate+ hated hatred hazard+ hell help hernia+
hiccup+ hoax hog+ hole+ hopeless hornet+ horror+ howl+ hurl+ hurt+ icky idle iffy ill inane inept
insect+ insult+ irate itch itchy jail+ jeer+ jerk+ junk lament+ lapse+ lard late lazy leak+ leaky
leech lemon+ liar+ lice lie+ limp+ litter+ livid loaf+ loan+ lonely loo+ loot+ lose loser+ loss lost
louse lousy lout+ lump+ lumpy lurk+ mad maggot+ mangy manure mean meh menace+ mess messy mildew
misery mistake+ moan+ mob+ moist mold mole+ monster+ mop+ mope+ moth+ mould muck mucus mud muddle+
muddy mule+ mumble+ musty nag+ naked nap+ nasty nausea nerd+ never nit+ noise+ nope nostril+ nowhere
nude numb nuts oaf+ odor+ odour+ ogre+ oily onion+ oops ooze+ ordeal+ ouch overdue pain+ panic+
pant+ parasite peril+ pest+ petty pig+ pimple+ pirate+ pit+ pity plague+ plop+ pointless poison+
poo+ poop+ poor prank+ prison+ prune+ puke+ pus putrid quit+ rabid rabies rage rain rancid rant+
rascal+ rash rat+ reek+ regret+ rent+ retreat+ riot+ roast+ rob+ rodent+ rot+ rotten rotter+ rubbish
rude ruin+ ruined rump+ runt+ rust+ rusty rut+ sacked sad sag+ sap+ satan scab+ scam+ scandal+ scar+
scare+ scared scary scold+ scorn+ scowl+ scrap+ scream+ scum seedy sewer+ shabby shady sham+ shame+
shark+ sick sigh+ silly sin+ sink+ sinner+ skid+ skunk+ slap+ slime slimy slip+ slob+ slop+ sloth+
sludge slug+ slum+ slump+ slurp+ smear+ smell+ smelly smog smug snag+ snail+ snake+ snarl+ sneak+
sneer+ sneeze+ snob+ snore+ snort+ snot snout+ sob+ soggy soiled sore+ sorry sour spam spank+ spasm+
spider+ spill+ spit+ spite splat+ spoil+ sprain+ sprout+ squat+ stain+ stale stall+ stampede+ steal+
stench sting+ stink+ stoat+ stolen stool+ storm+ strain+ stress strike+ stuck stumble+ sued sulk+
sunk swamp+ swear+ sweat+ swindle+ swine tacky tantrum+ tax taxes tear+ tedious tepid termite+
terror+ thief threat+ thud+ tick+ tired toad+ toe+ toenail+ toilet+ tomb+ toot+ torment+ toxic
tragic trap+ trash trip+ tripe trite troll+ trouble+ trouser+ tumble+ turd+ turnip+ twerp+ twit+
tyrant+ udder+ ugh ugly ulcer+ undead undies unfit unpaid unsafe untied upset+ urinal+ urine useless
vain vandal+ vermin vile villain+ virus void vomit+ wail+ warped wart+ wasp+ waste+ weak weasel+
wedgie+ weed+ weep+ weevil+ weird wet whine+ whoops wig+ wilt+ wimp+ windy woe+ worm+ worse worst
wrath wreck+ wrong yawn+ yell+ yelp+ yuck zit
