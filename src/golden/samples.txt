762.................51...625......3.....24.7..836.....1.....9.4859..1........7.81 762543198918762543345198762574819236691324875283675419137286954859431627426957381
.7834......1.6..7.9.3..16..3........4.98.31..1..6....3.........8..5..4........918 678342591251968374943751682367215849429873156185694723794186235812539467536427918
9....3.......5..6...8....92.5.6...3.....2.......5......9....31...7.1.8..26...7.59 916273584472859163538146792754698231683721945129534678895462317347915826261387459
..3.7....1.....3..7...8..512....5.4.....3..2..3.8...9..674..9.....3.2.8..2.95.... 453179268182546379796283451271695843849731526635824197567418932914362785328957614
.28......6...9.......6..8573......1...5...23..72.....84...7......9..13.5.......89 528147963637598142914623857396852714845719236172364598483975621269481375751236489
.4...7.2...1.....629.8....3.1...........2.69...7..3...4..1...6....3.9.....6...35. 643917825871235946295846173912678534384521697567493281439152768758369412126784359
...6..9.3.....5.7..43.27.6.6..8...5..3.......72..9..........8428..1......9..5.6.. 275684913986315274143927568619832457538476129724591386351769842862143795497258631
..4.....5....63.2.85.2......6.7.....7...3.59.....9...66....8.52..2.1.3...3....... 324189675179563824856247913963751248748632591215894736691378452482915367537426189
2.....6...1.....57.85.6...9...1.3528..9....4....5.4...5.182....4....1..2...4.7... 294715683316948257785362419647193528859276341132584976561829734473651892928437165
...47..1.1...6.4..5.4...6...9....2..6..2.3..1..1.4...6..........2..1..34...69.7.8 962475813178369452534821679893156247647283591251947386489732165726518934315694728
...3..42......8.5..5..7.13.8...3....7....6...6.57.9.....4.....19...2.8......8.26. 167395428392418657458672139849231576723856914615749382284563791936127845571984263
8.9.5436...5..342...........5..2.9...81.............43.....97.....1..5.63...46... 829754361165983427734612895653421978481397652297865143516239784942178536378546219
.........1...47..87......2....6.9.8..5.....3...68.1..4.9.5.......5.....9...9.86.3 582196347139247568764385921241639785958472136376851294693514872825763419417928653
2.9.......1......47.45..2...8....36.....6.92...3...8.....8.........9..5.9362.1... 259134786318627594764589213182945367547368921693712845425876139871493652936251478
.......5.8.....1.4154.3..6.........9.4.....3....3.9..6.2.71..8...7..8.....9.4..7. 796184352832675194154932768368427519945861237271359846423716985617598423589243671
.5.74....1..9..8.28.4......9.....35.76....9..4......8.58.1...9....3.....6.1..95.. 352748169176953842894261735928614357765832914413597286587126493249385671631479528
.1.2...9......4.6......1..7.97...6..82.63......3....2.....72..95..............548 716283495389754162245961837197425683824637951653198724468572319531849276972316548
...8..1....47...2.8....5..6...926.....3..4...9.7.5..........7...8...1.4.4.2....69 529863174634719528871245396158926437263174985947358612396482751785691243412537869
....8.2.......487..3...9..5.58.7....6.......12....84...8........954.1...3....6... 541387296962514873837629145458173962679245381213968457186792534795431628324856719
.6.........261..8....5...6...3..4...8...9..5...63......8.....7.9.52...182..8.36.. 168427539352619784479538162593164827841792356726385941684951273935276418217843695
...94....6...8...54....298....52.3...72.1...8.3.......79.........43..8...5..6..2. 387945216629187435415632987946528371572413698831796542798254163264371859153869724
8..3..5....3..56.7.654......14...3.........8.......264..79.3...4.8..1..2....2...8 871362549943815627265479813614298375732546981589137264127983456498651732356724198
.9.78....1..6.....4....2863......24.......6....8.1.....1..35.....3.2..5.8.....4.. 396784512182653794457192863639578241271349685548216379714835926963427158825961437
......5....35..61.....7...8.6..5....4.....9.2.7..86...15.89..73....27...........9 617238594823549617594671328369452781485713962271986435156894273948327156732165849
.1.93.8....7..135..9.2...4.8...6.1...3..7..........4...........74.89.6...5..1..83 514937826287641359396285741875463192432179568961528437128356974743892615659714283
.....3.9..17.9..5....8.7..6......8.....6....94......1..5....2.167...25...84.5.... 862543197317296458549817326736129845125684739498375612953468271671932584284751963
6......4...........8....5.3.34...9....96...725...4.......389..71....4..89...1.3.. 651238749392475186487196523734821965819653472526947831245389617173564298968712354
......173....742....8.....4.5...2.86.4..9...29...36...4...2...9.7.45.....6...8... 624589173591374268738261594357142986146895732982736415413627859879453621265918347
........3.68...1....374...6....2.....7.....4...19...525.9.3..6.3....8..1..4..2... 147869523968253174253741986695427318872315649431986752589134267326578491714692835
1......4...49.5.719..3.......7..2.86.1.............71..8..5.3..2....6.....3.4.8.. 125678943834925671976314528357192486418567239692483715781259364249836157563741892
...6..5.8....87........5..9.5..16....8.4....2..6.....75...2.....2...98..7.8...4.6 914632578635987241872145369357216984189473652246598137561824793423769815798351426
..431..5..8.....74..2...38.....9..........1.6.6......8...18.94.....54...3....9.6. 674318259183925674592467381215896437837542196469731528756183942928654713341279865
