a able about above ace+ acre+ act+ actor+ after again age+ agent+ ago ahead aid+ aim+ air+ aisle+
alarm+ ale+ alert+ alien+ alive all almost along also altar+ alter+ always am amen an and angel+
angle+ ankle+ answer+ any apart apple+ april apron+ arc+ are area+ arena+ arm+ around art+ artist+
as ask+ at ate auction+ august aunt+ award+ away axe+ baby back+ bacon badge+ bag+ bait+ bake+ baked
baker+ ball+ banana+ band+ bang+ bank+ bar+ bard+ bare bargain+ bark+ barn+ baron+ base+ basin+
basket+ bass bath+ bay+ be beach bead+ beak+ beam+ bean+ bear+ beard+ beat+ bee+ beef been beer+
before begin+ behind being bell+ below belt+ bend+ bent best bet+ better big bike+ bird+ birthday+
bit+ black blade+ blast+ blend+ bless block+ bloom+ blow+ blue board+ boat+ body bold bolt+ bone+
book+ boot+ born boss both bottle+ bow+ bowl+ box boy+ bra+ brain+ brake+ brand+ brass brave bread+
break+ breakfast+ brew+ brick+ bride+ bridge+ bright bring+ brother+ brow+ brown brunch bucket+ bud+
build+ bun+ bus busy but buy by cab+ cable+ cafe+ cage+ cake+ call+ calm calypso came camel+ camp+
can+ canoe+ cap+ cape+ car+ card+ care+ career+ carnival+ carol+ carpet+ carrot+ cart+ case+ cash
cast+ castle+ cat+ catch cause+ cave+ cellar+ cent+ chain+ chair+ chalk+ change+ chant+ chap+
charity charm+ chart+ chase+ chat+ cheer+ cheese+ chef+ chest+ child children chin+ chip+ choir+
chop+ chord+ christmas church cider+ city claim+ clam+ clap+ class clay clean+ clear+ climb+ clock+
close+ closed cloud+ club+ coal+ coast+ coat+ code+ coffee+ coin+ come+ comet+ concert+ cone+
congrats contest+ cook+ cool cop+ cord+ core+ corn+ corner+ could count+ course+ court+ cover+ cow+
craft+ crate+ cream+ crew+ crop+ cross crow+ crowd+ crown+ cup+ cure+ cut+ cute dad+ daily dairy
dale+ dam+ dame+ dance+ dancer+ dare+ dark dart+ date+ dawn+ day+ deal+ dean dear+ deep deer den+
desert+ dessert+ dial+ diary dice did dig+ dine+ diner+ dinner+ dip+ dish dive+ do does dog+ done
door+ dot+ double+ down draw+ dream+ dress drink+ drive+ drum+ dry duck+ due each ear+ early earn+
earth ease east easter easy eat+ edge+ edit+ egg+ eight elbow+ elf else end+ enjoy+ enlist+ enter+
entry era+ even evening+ event+ ever every everyone exit+ eye+ face+ fact+ fair+ fall+ family fan+
far fare+ farm+ fast+ fate+ father+ feast+ feat+ fed feed+ feel+ fell felt fence+ festival+ fete+
few field+ fifty fig+ fight+ file+ fill+ film+ fin+ final+ find+ fine+ finger+ fir first fish fit+
five flag+ flame+ flat+ float+ floor+ flow+ flower+ fly foe+ fold+ food+ foot for forest+ fork+
form+ fort+ forty four fowl+ fox frame+ free fresh friday fried friend+ fries fringe+ from front
fruit+ fry full fun fund+ funny gain+ gala+ game+ gang+ gap+ garage+ garden+ gate+ gave gear+ gem+
get+ giant+ gift+ gig+ ginger+ girl+ give+ glad glass glove+ glow+ go goal+ god+ goes going gold
golden gone good goodbye got grab+ grade+ grain+ grand grant+ grape+ grass grate+ great green+
greet+ grey grid+ grill+ grin+ grip+ ground+ group+ grow+ guard+ guest+ guide+ gum+ had hair+ half
hall+ ham+ hand+ hang+ happy hard hare+ harp+ has hat+ have he head+ heal+ heap+ hear+ heard heart+
heat+ heel+ held hello hen+ her herb+ herd+ here hero hi hide+ high hike+ hill+ him hint+ hip+ hire+
his hit+ hold+ holiday+ home+ honest honey hop+ hope+ horn+ horse+ hose+ host+ hot hotel+ hour+
house+ how hug+ huge hunt+ hut+ i ice idea+ if in inch inlet+ inn+ inside into iron+ is island+ it
item+ its jam+ jar+ jazz job+ join+ joke+ joy+ july june just keen keep+ key+ kick+ kid+ kind king+
kiss kit+ kitchen+ kite+ kitten+ knee+ knot+ know+ lab+ lace+ lad+ lady lake+ lamb+ lamp+ land+
lane+ lap+ large last+ later laugh+ launch law+ lawn+ lead+ leaf lean leap+ learn+ lease+ least
leave+ led left leg+ lend+ lent less lesson+ let+ letter+ lid+ life lift+ light+ like+ lime+ line+
link+ lion+ lip+ list+ listen+ lit little live+ load+ local lock+ log+ lone long look+ loop+ lord+
lot+ loud love+ loved lover+ low lower luck lucky lunch made magic mail+ main make+ male man mane+
many map+ maple+ march mare+ mark+ market+ married marry mas mash mask+ mass master+ mat+ match
mate+ may me meal+ meat+ meet+ meeting+ melon+ melt+ member+ men mend+ menu+ merry met metal+
meteor+ mice might mild mile+ milk mill+ mind+ mine+ mint+ minute+ miss mist mix model+ monday money
month+ mood+ moon+ more morning+ most mother+ mouth+ move+ movie+ much mug+ mum+ music must my nail+
name+ near neat need+ nest+ net+ new news next nice night+ nine no nod+ none noon nor north nose+
not note+ nothing notice+ now number+ nurse+ oar+ oat+ ocean+ odd of off offer+ office+ often oh
oil+ old on once one only open+ opening+ opera+ or orange+ order+ organ+ other our ours out outside
oven+ over owe+ owl+ own+ ox pace+ pack+ pad+ page+ paid paint+ pair+ pal+ pale palm+ pan+ pane+
panel+ panorama panyard+ paper+ parade+ parent+ park+ part+ party pass past pasta paste+ pat+ path+
paw+ pay+ pea+ peace peach pear+ pearl+ pedal+ peel+ pen+ people per pet+ petal+ phone+ piano+ pick+
picnic+ pie+ pier+ pile+ pin+ pine+ pink pint+ pipe+ pizza+ place+ plain plan+ plane+ planet+ plant+
plate+ play+ player+ plea+ please+ plot+ plum+ plus poem+ poet+ point+ pole+ pond+ pool+ pop+ port+
pose+ post+ poster+ pot+ pour+ power+ praise+ pray+ present+ pretty price+ pride priest+ prime
print+ prize+ proud pub+ public pull+ pun+ pup+ pure push put+ quick quiet quite quiz race+ rack+
raffle+ raft+ rag+ raid+ rail+ raise+ rally ram+ ramp+ ran range+ rare rate+ rave+ raven+ raw ray+
read+ ready real rear+ red relay+ remote+ rescue+ rest+ return+ reward+ rib+ rice rich ride+ rider+
right ring+ rinse+ rip+ ripe rise+ river+ road+ roar+ robe+ rock+ rod+ rode role+ roll+ roof+ room+
root+ rope+ rose+ roti+ round+ route+ row+ royal rub+ rug+ rule+ run+ sack+ safe said sail+ saint+
salad+ sale+ salt+ same sample+ sand+ sane sang santa sat saturday sauce+ save+ saw+ say+ scale+
scene+ school+ score+ sea+ seal+ season+ seat+ secret+ see+ seed+ seen sell+ send+ sent serve+ set+
seven shade+ shall shape+ share+ sharp she shed+ sheep sheet+ shell+ shift+ shine+ ship+ shirt+
shoe+ shop+ shore+ short shot+ shout+ show+ shower+ shut shy side+ sign+ silent silver since sing+
singer+ sip+ sir siren+ sister+ sit+ site+ six sixty skate+ ski+ skin+ sky slate+ sled+ sleep+
slice+ slide+ slope+ slot+ slow+ sly small smart smile+ snack+ snap+ snow+ so soap+ sober soca sock+
sofa+ soft soil+ sold solo some son+ song+ soon sort+ soul+ sound+ soup+ south spa+ space+ spade+
spare+ speak+ spear+ special spell+ spend+ spent spice+ spin+ spine+ spoon+ sport+ spot+ spray+
spring+ square+ stable+ staff stage+ stair+ stake+ stamp+ stand+ star+ stare+ start+ state+ station+
stay+ steak+ steam+ steel+ steep stem+ step+ stew+ stick+ still stone+ stop+ store+ story strap+
straw+ stream+ street+ string+ strong student+ such sugar suit+ summer+ sun+ sunday super supper+
sure surprise+ swan+ swap+ sweet+ swim+ swing+ sword+ table+ tail+ take+ tale+ talent+ talk+ tall
tame tan+ tap+ tape+ tart+ task+ taste+ tea+ teacher+ team+ tell+ ten+ tent+ term+ test+ than thank+
that the their them then there these they thin thing+ think+ third this thorn+ those thread+ three
thursday ticket+ tide+ tidy tie+ tied tiger+ tile+ time+ tin+ tiny tip+ to toast+ today together
told tomorrow ton+ tone+ tonight too took tool+ top+ tore torn tour+ tow+ towel+ tower+ town+ toy+
track+ trade+ trail+ train+ tray+ tread+ treat+ tree+ trend+ trial+ trick+ trio+ trot+ truck+ true
trust+ try tub+ tube+ tuesday tuna+ tune+ turn+ twin+ two type+ uncle+ under unit+ unite+ united
until up upon us use+ used van+ vase+ verse+ very vest+ view+ visit+ voice+ vote+ vow+ vowel+ wage+
wait+ wake+ walk+ wall+ wand+ want+ ward+ warm warn+ warning+ was wash watch water+ wave+ way+ we
wear+ web+ wedding+ week+ weekend+ welcome+ well went were west whale+ what wheel+ when where which
while white who whole whose why wide wife wild will win+ wind+ window+ wine+ wing+ winner+ winter+
wire+ wise wish with wolf woman women won wonder+ wood+ word+ wore work+ world+ worn worth would wow
wrap+ write+ yam+ yard+ yarn+ year+ yes yet you young your yours zone+ zoo+
