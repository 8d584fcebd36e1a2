................................................................................. 534678912672195348198342567859761423426853791713924856961537284287419635345286179 bumak pofab tipiz domoj kiraf tirib litit plus firim bijim kakuj
...............................................................................5. 812753649943682175675491283154237896369845721287169534521974368438526917796318452 sazom bofus fopij tarik lusid kifut sifab plus badat furik dosaz
................................1............7................................... 534678912672195348198342567859761423426853791713924856961537284287419635345286179 posaj fakif zamas mitul rabuj mibab lobab rakof plus pudop pitaj jibap
...7..6.......2.....5..........3...............7...........43......2............. 812753649943682175675491283154237896369845721287169534521974368438526917796318452 kulut sifus zusoz rukol pumok kosuj pasif zirup dabab bojup plus kifak jadum kukos
.3.......6...9..48..8..2...8...6...3............92..5...1............6...4......9 534678912672195348198342567859761423426853791713924856961537284287419635345286179 zisid rakum sifoj jirad pojaj bozis zudiz zudop kizul makab tifup plus mipib pamam pojos
8.2.5....94.....7..7.4.1.831.........69.4.....8..6.........4.........917..63.8.52 812753649943682175675491283154237896369845721287169534521974368438526917796318452 ruzop zokor pilab dudis puzar mokap bimat topis lakad rarud pabab zakiz plus puziz laput rapuz
534....12..21..3......42567.59..1..3.2.85..9.7.3..4...9.....28.2.741.6.53452861.. 534678912672195348198342567859761423426853791713924856961537284287419635345286179 buzik tidoj madat judil robaf tulil kodoz putas larat ribur dodof dibab bajir plus pofil batub satul
...753...943.8...5675.....3...2.7.9..69.4..21287...53.52.97436.4.852.9.....3.8.52 812753649943682175675491283154237896369845721287169534521974368438526917796318452 jifis lurup lopoz tatuk tusaz bijud surak tafud fomit butor ritib dulas plus dojuz toror bulup
...678.12672.9.3481.83.25678.9761423...85.791.139..85696.537..42.741...534..8617. 534678912672195348198342567859761423426853791713924856961537284287419635345286179 fidip motom puruf fomar jupas tamur dojaf rokom posol jipub famal plus jipil mikur tudap
8127536.9943682.756754912.3.542.789636984572.28716953452197436843.5269177963..452 812753649943682175675491283154237896369845721287169534521974368438526917796318452 lurif farib dajul zosip rutom sapir jizut pamok mupik plus fopup jojob babut
534678912672195348198342567859761.23426853791713924856961537284287419635345286179 534678912672195348198342567859761423426853791713924856961537284287419635345286179 kabaf fikom zipop kipod fapam jusub fabab romut plus ripil tupib mados
812753649943682175675491283154237896369845721287169534521974368438526917796318452 812753649943682175675491283154237896369845721287169534521974368438526917796318452 kudor larup kudoj safak sikor kifob dulil plus tuzol mofaf kimiz
