................................................................................. 534678912672195348198342567859761423426853791713924856961537284287419635345286179 bumak pofab tipiz domoj kiraf tirib litit
534678912672195348198342567859761423426853791713924856961537284287419635345286179 534678912672195348198342567859761423426853791713924856961537284287419635345286179 sujol pofab tipiz domoj kiraf tirib rubik
................................................................................. 812753649943682175675491283154237896369845721287169534521974368438526917796318452 pokap larup kudoj safak sikor kifob tajoz
812753649943682175675491283154237896369845721287169534521974368438526917796318452 812753649943682175675491283154237896369845721287169534521974368438526917796318452 kudor larup kudoj safak sikor kifob dulil
4................................................................................ 463971258957283146128465739874592613615738492239146587781659324596324871342817965 topoj zorum podat bopup jozit botuf mumuz
........................................6........................................ 734912568516873924892645731483297615125368497679451382357189246961524873248736159 tudik jomip dijis fozol ribos jikab poraz
................................................................................8 619528743428736915357194862596873421742951386183642579864319257971285634235467198 fasis dudus dosod jumoz zumot jimal fabab mupif
.24871539751349628389562147147925386532786914968413752493257861815694273276138495 624871539751349628389562147147925386532786914968413752493257861815694273276138495 timal jofif sirar zoraj dojok lafak ridil
2851973464962381571375648295683294717438.1962912746583651982734874613295329475618 285197346496238157137564829568329471743851962912746583651982734874613295329475618 bujot kimom futol titub ralol tidib tafat
41793826535827649162951478398142753624365917857618392419536284773489561286274135. 417938265358276491629514783981427536243659178576183924195362847734895612862741359 titit sisod lasid sakit mapij mutik kifab sorap
8235976147163249584591683279346157822817......................................... 823597614716324958459168327934615782281739546567482193692871435348956271175243869 dulil fosal tilij rofab mujil pozat puzas razim rakuj
86943712572451869351392648743268975195127........................................ 869437125724518693513926487432689751951274836678153249396841572185792364247365918 mikip parij tojuz kijob ripid lakik kimut lojop busar
.........................................6145471593628539672481716854239842139756 183267594624985317957341862265418973398726145471593628539672481716854239842139756 milob zazap julop litir lijuz lurok dikal mubof dibut
61352487972469813559............................................................. 613524879724698135598137426852961347936742518471853692385479261149286753267315984 pizup patop dulib ropam zifot sozaz jikob pubim sosaf kobab filil
....................18327641325489765689......................................... 687154392243769518951832764132548976568973421479621853724315689395286147816497235 fusoz lapid rumod dusaj fukor sazak putaf tijak lutor rabab jadum
71498253625376148968.........................................58862537194541896723 714982536253761489689345217196453872478219365325678941937124658862537194541896723 malif sibab jubar tiriz lofoj rubod bukup sidif fabab rujat
....................83425678597614234268537917139248569615372.................... 534678912672195348198342567859761423426853791713924856961537284287419635345286179 bufik sodos simof tufit mubos jibas sumak dajuk fabab midar
8.2.5.6.9.4.6.2.7.6.5.9.2.3.5.2.7.9.3.9.4.7.1.8.1.9.3.5.1.7.3.8.3.5.6.1.7.6.1.4.2 812753649943682175675491283154237896369845721287169534521974368438526917796318452 fupaz balos basob torib dusit robud kimib fofil subab mumom
.................4............................................................... 734912568516873924892645731483297615125368497679451382357189246961524873248736159 kiroj komur kafar sofuk fojif barot dabab molof
........3...............................................................2........ 619528743428736915357194862596873421742951386183642579864319257971285634235467198 titum budaj tiloj pulit turum zusib labab fabut
...............6................5..............................8................. 624871539751349628389562147147925386532786914968413752493257861815694273276138495 dujar dokam kazaf jojuj susor pafoj podab didaf
..........................9.....................7........9..7.................... 285197346496238157137564829568329471743851962912746583651982734874613295329475618 zirab rusif lidij dodut pitum surok zusop jabab romat
...9........2....................................8.....9......7.................. 417938265358276491629514783981427536243659178576183924195362847734895612862741359 kumad mumob bobik rosij kodis sasor rosof fulab posud
8............................4....8......................8.................2.3... 823597614716324958459168327934615782281739546567482193692871435348956271175243869 dafal laboj lolub dorus topum ridul zujib ridab mazid
.694.........1..........................7............................3........9.. 869437125724518693513926487432689751951274836678153249396841572185792364247365918 jozij falam titas didim safok mofir luzut ridab rukar
...2.......................26...................5.....5.9......7...5............. 183267594624985317957341862265418973398726145471593628539672481716854239842139756 jitif patif joluf japar kujap toluj lopil karip pibab misib
..3.........................52.......3......8........2....7...........5........8. 613524879724698135598137426852961347936742518471853692385479261149286753267315984 fulis jumus sasul zazit zupol barof zusut mapij jobab fafat
............7..5.......27............6....4...........7.........9......7..6...... 687154392243769518951832764132548976568973421479621853724315689395286147816497235 jopol jirok datom salap tojot mokad zubos dufut dopab bamot
....8..........................5....4.8...........89.1.......5.86..........8..... 714982536253761489689345217196453872478219365325678941937124658862537194541896723 bibuk tisam zozoj sajoj mumas lopur juror fudum lukab ratid
...........2.9......8.4.......................13..4.....1........74...3......6... 534678912672195348198342567859761423426853791713924856961537284287419635345286179 zulud jazuj kizuj tijur lojat sufat bojat fudub kojid sojol
.1.7.3...............4.......4.........8..........9.........3.8.3.......7.63..... 812753649943682175675491283154237896369845721287169534521974368438526917796318452 simaj lafoz pobor masaj jubad kumol sufob pasut dafij komad
4........................3...4....1.........22...4.5......5......6...87..4.8..... 463971258957283146128465739874592613615738492239146587781659324596324871342817965 dilit sumab fofor kaduj mozob dujof kobas dozaj libuk pabab lafaj
.......6........2........31..................67.....8.3......46.6.5...732........ 734912568516873924892645731483297615125368497679451382357189246961524873248736159 zirub firit mukoz bikum ladot faror sidaf liziz silur fabab darat
6..52....4.8..........94.....6..3.........3.6........9....1.........563.......... 619528743428736915357194862596873421742951386183642579864319257971285634235467198 tamam ropib bisam kuzim molot zitur fuzot totok fajuz sodab zazob
.24.....9.5...9.....95.2.......25.86.3......4............2..........4.....6...... 624871539751349628389562147147925386532786914968413752493257861815694273276138495 lizip fimam motok sazub pilid lufoj lusif timus mifaz pikab milot
...1.........38.........8.9.....94...4.8.1.6.....4...3.5..8.7..8.4............... 285197346496238157137564829568329471743851962912746583651982734874613295329475618 tosup bitit botab tapol lofif roziz sizub murat zarok mijib fotuk
..793.............6.9.......8............91.......3...1..3......3.8..61..6...1.59 417938265358276491629514783981427536243659178576183924195362847734895612862741359 pilil muruk jakab zutoz sadal podus pomop lodif kumok rajuk dabab pumaj
.2..9.61.7......5...9......9....5....817............936.................17..43..9 823597614716324958459168327934615782281739546567482193692871435348956271175243869 tudud lukuk fobos sarus tosij kuzop tomop sokoz batir sokib bidok
.6..3.......51......39..4874.........5.2....6...15.....9..4....1.5.9....2........ 869437125724518693513926487432689751951274836678153249396841572185792364247365918 foduz kitaj jokod fibod pulal miros juzum mabof fipol sotud dabab kamof
..3..7..4...9....7..7....6.2..4...7.3....6.45.7.5..6..5.......17........8.....7.. 183267594624985317957341862265418973398726145471593628539672481716854239842139756 pujid zator tajut kuroj zomip milaf lokud karoz pojab kotib fafab tosis
..3.2........98..5...1..4.68..9.1.4..3...251...1.......8......1.4...6..3........4 613524879724698135598137426852961347936742518471853692385479261149286753267315984 tutib bimar ditaz rofaj zobuz jamup lidam pulas doloj jatap fabab sopum
6.7......24..69.1.9.........3.....76.6.9...2..7.6.1.5.....1...........4..1.4.7..5 687154392243769518951832764132548976568973421479621853724315689395286147816497235 sobos zaloz mofut jatot bazat duduz tarar mifas bubor ruruk mabab misim
.1...25....3.61.8...93..2.....4....2.7.......3..6...41.3.1........537...5.1..6... 714982536253761489689345217196453872478219365325678941937124658862537194541896723 daraf fojof lapol zituz tipif rojuf potas rijur mutuz sotus mubab lolof
.3.6.8..2..2195.4..9..4....8....1.2..2..5.7.......48.....53.2.........3.3..2....9 534678912672195348198342567859761423426853791713924856961537284287419635345286179 lufam zarur rolaz sidiz dusob rupop mumal lusol mojid zakam zobab bifot
.....36...43...1.....4.1.....4.3..96.69845.2..8..6.5.....9......3...69...9..1...2 812753649943682175675491283154237896369845721287169534521974368438526917796318452 fufap risul mupok sumut ruloz pulak bukar tiput bisum satid bojib buzak
.63.7....9.72......2........7..92.1..1...84..2...4.58..8..5.3..5..3...7.34..1..6. 463971258957283146128465739874592613615738492239146587781659324596324871342817965 jokaz sobok rozot zifom titoz suzul misik zapos dabop babol fubab dufuj
....1.5......7..2.8.2.4...148..9..15.2536..9.....5.3...5..8...6..1...8.3..87....9 734912568516873924892645731483297615125368497679451382357189246961524873248736159 koduk jufob dalol kolod zodus miros jijil kodot duduf rikat kibab basik
6195.8.4...8..6.15..71...6.....7.4.17..9...8.1....2..9....19..7.7..85....35...... 619528743428736915357194862596873421742951386183642579864319257971285634235467198 lakij sajip zumor jajut pifod limaf jadom jazik labal zodot luzab kaluf
......5..75........89..2..7.479....6..2.8..14..8....5.4.3.5.8618156...7..76...4.. 624871539751349628389562147147925386532786914968413752493257861815694273276138495 pisim bikor jikoj tozib bumuz pudar fokaz kadod basok dafok mibub pozif
.....73.6.9....157.3.56....5....94.....85.962..27465..6......3.8.4..32...2...56.. 285197346496238157137564829568329471743851962912746583651982734874613295329475618 sidab fijam rapid pituj tabus zofam pidul mofim rumad lijid borub furoz
41........5.2..49....5..7..98.4..5.6.43.59.....61.3.24.95.....7734..5.12....4..5. 417938265358276491629514783981427536243659178576183924195362847734895612862741359 lofut firis zajid razof pajus jorim podul mifom musid lafot muzob rufor
82....61.....2.9..4..16..27.....5.8.2..7...4.56748.1.3...8..435......2.1..5.438.9 823597614716324958459168327934615782281739546567482193692871435348956271175243869 rojaz sajik tamaj bubak famot babus tamuj sibis bimam rodib fojab kaduf
8......2.7...1.6.3...9..4......8...19.1274.36678..32..3968..5...8..9.36..4.3..9.8 869437125724518693513926487432689751951274836678153249396841572185792364247365918 ditat pumip mimab lutis kimim fujub sizuf rotol jibop disuz tibob pujif
18..6..........3..9..3...62....1.....9.726.45.7159.62.5396.2....1685.2.98.2.3..5. 183267594624985317957341862265418973398726145471593628539672481716854239842139756 bikut mofok laduj didaj fakis tafod zulur zoluj lokis pujuj dudim dabab zomab
.1..248..72......5.9.13..2.85...134..36...5.84.1..3.9...5..9.611....67...673.5.84 613524879724698135598137426852961347936742518471853692385479261149286753267315984 zozit bodak dobis ramus fizib fusul sifur jalok puruf rusof fupik zibuk
......3.22.3..9.18...83..64...5...76..89.34..4.9....5372..15.8..95286.....6.97235 687154392243769518951832764132548976568973421479621853724315689395286147816497235 sojat kakab darat ruzof zifam tusok zajol zosus zarot ridut zipub fopij
...98.53.2...614.96893.521..9..5.87.....1..6.3.56..9.1.3712..5..625..1....1...72. 714982536253761489689345217196453872478219365325678941937124658862537194541896723 bozom kilif zakuj zazaf mifas jutis bojap duzif barif rotuj didab jifut
..4.78.1..7.19534.1..3425..859.6...3.2.....9.7..92.85...1...284287.196...4..8.1.. 534678912672195348198342567859761423426853791713924856961537284287419635345286179 bozus kofaf surik jobob dubat tabul lulof tizuz zosaf dusup sarob kosok
8127.3.49.4.6...75675....8.1.4.3.89.3...45......1695.45.....36..3..269....631845. 812753649943682175675491283154237896369845721287169534521974368438526917796318452 sotal lisit bator marim limom titir jopuf mulod rudup bifuf tokib kukab surom
..397125.9.7.8..46....6.73.8...9.613...7..4.223914..8.7.1659.24..63..8.1.4.81.... 463971258957283146128465739874592613615738492239146587781659324596324871342817965 bosof laloz tumod kabaz rados pusup susot majak bajif rusof saloj kitar
..4912568..687.92..926..7..4....7.15....6..9..79..13.2.571.924.9615.487..48..6... 734912568516873924892645731483297615125368497679451382357189246961524873248736159 satom sidom totup tomaz dojal bufaf tifil basik sorab pudit mosab fasut
6.952.743....3..15.57.9..62.....342.74...1.8.1.3642579...319.57..1285.34..5.6.1.. 619528743428736915357194862596873421742951386183642579864319257971285634235467198 lasim juzar sosiz rukaf zizaz potut pusum timol filuj sudid pimab matok
.2....539751..9628.8.5.2.47..7..5.865.2.86..4.684.37....3257.618...94....761.84.5 624871539751349628389562147147925386532786914968413752493257861815694273276138495 mabop mopok zitum sapif tifud sufis kifal datiz jisat dafam sizak rojof
2.5.9.3.649.23815.1...648.956.32947...3....62912...5.365.9..7..8.46132....9.7.61. 285197346496238157137564829568329471743851962912746583651982734874613295329475618 rofos ritar futas sazad kilar dolot majod lolam zosap bofaj ropub pilad
4.7..8..5.5....49.62...478398...7536243.5....5....392419.362.477348.56.2..27.135. 417938265358276491629514783981427536243659178576183924195362847734895612862741359 bosal jidup fosaj mimuf todad masaz pizul morak jurim masol kopub sozat
823.97..47.6.24.584..1.8.279...15.8..8..39.465.7.8219369..71.3..4...6.711.524.86. 823597614716324958459168327934615782281739546567482193692871435348956271175243869 pisob libab musib ropat dufut tifod pamot kumol jumop jobir fajab raloj
8..4.712...451..9351...6487432689..1...2.4836678...2.93.6.4157.1...923..2.7.659.8 869437125724518693513926487432689751951274836678153249396841572185792364247365918 mukur bisuf zibis furap rumuz jozak jalut damid duzut kujud lumib lorod
.8.2..5.46..985317.5.3...6226...8.733.872..454.1593..8..96724817..8.423..421..756 183267594624985317957341862265418973398726145471593628539672481716854239842139756 bapis dopoj tofid dipil mikaf ripas momok masur pumir zafid jabab rikit
61.5.4.79..4698.35.98137..68..961.4.9..742518..18..69....4.9261149286...267.1.98. 613524879724698135598137426852961347936742518471853692385479261149286753267315984 lulos kurif jijum kudod zilim kumob lirus zosub latok padod tadab limap
687154392.4.7.95.8951832.6..3...89765.897.42147.6..853.2.3.56...9.2..1478.6...23. 687154392243769518951832764132548976568973421479621853724315689395286147816497235 bomik bokab mapib kupar zutar fufuj susor tutap jakut ramuk fabab lilut
.1..8.5.62....1.89.8.345.1719.4.3872.78.19.6.325.789.19.71246.8862.371.4541.96.2. 714982536253761489689345217196453872478219365325678941937124658862537194541896723 dulus momaf sirop bojur zifam rolur bupuf zupil zipul dubup sizaj dabab lufas
5346..912......348198.42.678.9761423.26..379..139248.69.153.2842.741..3.34..8..79 534678912672195348198342567859761423426853791713924856961537284287419635345286179 kobus zapok sorid lajij tazij mopul tudoj pifuj tokob zuruf jabab rabit
.1.7.3.4.943.821..6.54..28..5.23789..6.8457212.716953452..74...438.26917.9.318452 812753649943682175675491283154237896369845721287169534521974368438526917796318452 jukuj pomif rukop fasad filik jotuf fajib turab rizub zokir fabab salil
463.7.25.957..314612.4..7398.4.9261....7384....914.5.77816.93245.6.2487134281.9.5 463971258957283146128465739874592613615738492239146587781659324596324871342817965 zafir damup lofuj rumub tolot razum milod sudoj zupod fulil dolud
7349125.8516...9.4.92.4.73148329761512536849....451.8.3.71.9.4.9615.48.32.873...9 734912568516873924892645731483297615125368497679451382357189246961524873248736159 kosuk potol bilud jifud mipod lujud jujap maloj tutaf fisok tabab zozuj
.1.52874342.7.691.35.19.8625.6.7342174.951.86183.425.986.319.5.9.128.6.42.5...198 619528743428736915357194862596873421742951386183642579864319257971285634235467198 liraf pilub zosof forof karim tapas bodaj famoj bodup papod kotod
6.48..539.5134.62838956214714...53..5327869149.8413..24.32578.1815..4..327.138..5 624871539751349628389562147147925386532786914968413752493257861815694273276138495 silaz juzil zimad zisam dojaj fodad mibif zurij risud takab kimam
.85.973..4.623815..3.5.4829568.294717.3851.629127.658365.98..3.874.1.295.294.5618 285197346496238157137564829568329471743851962912746583651982734874613295329475618 ludul kulat bikif robif fujib mafaj pasor kazad bolob sujik jubil
417.38265358..64916295.4.83..1..7536243.5.17.5761839.4195.6284.7348.5.1286274.3.. 417938265358276491629514783981427536243659178576183924195362847734895612862741359 bajok difad dabis tibuf fodaf kimod zipal lojil kafab fifil dobur
..35976.471..2.958459.6..2793.6.57822..739.4656748219369.871435348..62711752438.. 823597614716324958459168327934615782281739546567482193692871435348956271175243869 sapif sudoj folol tofak falik bumor mamod patod dojob pabab jiruz
8.943712.7245.8693..3926.8..326897.1.5127483667.1532.9396.41572185.9.364..73.5918 869437125724518693513926487432689751951274836678153249396841572185792364247365918 palot jurum fumib dijat fikuj samip rifoz sidim jilib jirab rasop
1.3.6.59.624985317.5..4186..654189733987..145471.936285396..4817.685423984213..56 183267594624985317957341862265418973398726145471593628539672481716854239842139756 sajuf sudij milul bufuj tosop turus kafir raduf dapat radab zisub
613.2.8797246.81..5981374.68.29.13479.67.251847185.6923854.926..4.286753267315.84 613524879724698135598137426852961347936742518471853692385479261149286753267315984 lofud lifod fusaf dofat pilik bumos tuzot bobom mimij tabab mutiz
68715439224..6951895.832.64132.48.76.6897342.47962...37243.56.9395.86147816497.35 687154392243769518951832764132548976568973421479621853724315689395286147816497235 kudap zorab rabub piloj fabil zazir mosam paror murok rufad
.149825362.376148.6893452.7196453...4782193653256.8941.3712.6.886.5.719454189672. 714982536253761489689345217196453872478219365325678941937124658862537194541896723 pitos fuzup sipaf losud zakap kopil mofat bomaf jozob jumib
534678..2672.95348.98.42567859761.234268.37917.392...696153728428741963.34.286179 534678912672195348198342567859761423426853791713924856961537284287419635345286179 matod kudof bapok jofaj dajum jujaj ridil lupaf papab fuzat
8.2753649943682175675.91283154237896369.4..2128716.534.2.974.68.38526917.9631.452 812753649943682175675491283154237896369845721287169534521974368438526917796318452 zudap raral sasor lurif dasup kadas fasor ribis sizid lapik
4639712.8957.8314..2846..3987.59261361573849..39.46587781659324596324.71342817965 463971258957283146128465739874592613615738492239146587781659324596324871342817965 lifit pomaz sojor fumis jisar mubuk zofam forik fibab pufak
73491256.5168.392489264573148.2976151253.8497679.51.82..718924.96152487324873.159 734912568516873924892645731483297615125368497679451382357189246961524873248736159 jomif jojal dokam rokuf lojip zituz babaj mosol zibab foduk
61952874.428736915357194862596.73421742951386...64257986...9.57971285634235467198 619528743428736915357194862596873421742951386183642579864319257971285634235467198 tabum ripiz jofam kojif zidul ralit julom mupor zosif
6248.15397513496..389562147147925386..27869149684137524932578618.5694273.7.138495 624871539751349628389562147147925386532786914968413752493257861815694273276138495 mifaz lobum bamoj pabok satup jofij ripad jalib pilup
2851973.64962381.713756482956832947174385196291.7465836.1982.34874..3295329475618 285197346496238157137564829568329471743851962912746583651982734874613295329475618 bubur tafob kapaf dijud lomuz motik mozaf fusid faril
417.382653.827649162951478398.427536243659178.761839241953628477348956.28.2741359 417938265358276491629514783981427536243659178576183924195362847734895612862741359 dasaf lufuk libop mosoj rosok sudat fufit filod lupak
82359.614716.249584.91683279346157.2281739546567.82193692871435348956271175243869 823597614716324958459168327934615782281739546567482193692871435348956271175243869 pufaz mifil lizal tarad bujuf jukir dozil lubab tojab
8694.71257245186935139264874326897519512748.6678153.4.396841572185792364247365918 869437125724518693513926487432689751951274836678153249396841572185792364247365918 sidal sosib rorik kidoz miruf pobad ralok dabab matit
18326759462.98531795734186226541897339872614.47159362853.672481716854239842139756 183267594624985317957341862265418973398726145471593628539672481716854239842139756 zoruk bomim tizop fakij jakoz kopok kubub japaf
61352487972469813559813742685296134.936742518471853692385479261149286.53267315984 613524879724698135598137426852961347936742518471853692385479261149286753267315984 suzuj kifil susut lakaz tufuz tuzit zibab topot
68715439224376951.951832764132548976568973421479621853724315689395286147816497235 687154392243769518951832764132548976568973421479621853724315689395286147816497235 romoz sopop jisud zimaf buras libub pirim
