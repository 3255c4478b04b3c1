%wilson-hunt 1 --near 100 95b9f598eb50d1b9

2 2 2:1 c169e30ce41906f7

99804239 99999999 63a1eebec9c7252c

87622817 91673175 216f74a00c2d5289

91673177 95733191 91926437:-32 92191909:94 93445061:-30 93559087:-3 94510219:-69 5ee63c425f888013

83580983 87622815 87467099:-2 6942300b3bd05406

95733193 99804237 e25090c9a84be1e4

71525263 75531011 72818227:-27 76e8758960dea9ea

75531013 79553067 a697914d1e5b7737

67531319 71525261 cea21576d934fb9f

79553069 83580981 ef0ec7904b1fdd0f

55633993 59585565 56151923:-1 57526411:-66 66d6f6d76df7cff3

51694697 55633991 51802061:4 53188379:-54 bb395040188f3fa1

59585567 63552821 12d28a412024ce6f

63552823 67531317 64197799:13 ff4a0f08a7c21c1f

47774423 51694695 7948e8815a3fd7e5

36131609 39989159 39198017:-7 ba99196066d933ac

39989161 43874625 468b6d7cb5c71da9

43874627 47774421 45920923:-63 82fb9b0aa1ca5621

28481303 32291681 29085907:9 29327513:13 30959321:24 3af2d896ecb0a38c

20952221 24698681 20972977:58 21561013:-90 23818681:23 f1f58ea8a607a22a

24698683 28481301 27783521:-51 27812887:21 112ee58676cece34

19091801 20952219 19344553:-93 19365641:75 20951477:25 58db4c26649867bf

15408269 17244035 16711069:95 16738091:58 4a45f02dfdae1ab4

17244037 19091799 17879887:63 1a9e309aa02bd748

13584203 15408267 14296621:2 88de59c362f7bdef

9983107 11773917 10746881:-7 11465149:-62 11512541:-26 546b859816883862

11773919 13584201 11892977:-7 12632117:-27 12893203:-53 8e120ff88b32116e

8210087 9093371 8315831:3 8871167:-85 60ab221a27b0b96d

9093373 9983105 9278443:-75 9615329:27 9756727:23 d2dde0527e7d01e3

7331683 8210085 7392257:40 f7437371f8e76f84

4743001 5598137 5062469:39 5063803:40 ebdaf51a8c9383e1

6462289 7331681 6706067:45 6a85b1acb13215db

5598139 6462287 6331519:91 c2679155ac1fb8e1

4319681 4742999 f59faef3b0c0d758

3898031 4319679 3958621:75 e0b712e7a3797d0f

3479807 3898029 3640753:69 3677071:-32 3764437:-99 937c42ae404aa1bf

2654143 3065997 2695933:-73 06e623be4d601aeb

2247257 2654141 2278343:21 2313083:15 c34ee9fc9b1bc73f

3065999 3479805 bf08dc4bf94a1847

1845713 2045189 1851953:-50 2031053:-18 afc11057d050c657

2045191 2247255 1e31f377ea21e0e5

1646797 1845711 1647931:14 1666403:99 1750901:34 edab1264cb69fc5d

1449557 1646795 1638347:-45 1640147:-88 265beda23c6f3ddb

1254433 1449555 1282279:20 1306817:-30 1308491:-55 1433813:-32 2adbfab769fbfd7c

1061629 1254431 4a15c06b18f38ad6

965519 1061627 ae0159d5d4b35ccc

870323 965517 880961:13 890231:62 898787:-53 bb9fb7199cba8f5d

776551 870321 780887:-1 eeb6e387e9c432e1

683257 776549 706309:-61 2e72029f6ea23103

454109 499179 2e3ee1618625f771

590431 683255 598649:-75 631399:-46 654601:22 677473:69 538ff470dfa0a458

499181 590429 531331:-84 538871:81 544471:-65 556727:-75 580693:-76 17399bef6a5e84de

409391 454107 414767:18 442837:66 e8fed138bc14c6f5

364541 409389 376699:-88 384961:-32 386927:5 84de996005f6f9a8

276869 320475 298201:21 300221:4 301241:96 308723:-84 cd95268e992e925e

320477 364539 332263:22 337397:35 343193:84 344363:-29 b666482efa884d47

233911 276867 237173:69 255961:-86 267727:-4 269431:-49 8139085dffa4d7c6

212479 233909 226943:70 f41e361c87a9f97e

191473 212477 c9c8871928fdae68

170641 191471 171827:-13 6caec013d268c112

149731 170639 91ec3e0366912492

99013 109061 6fa34c3b6825ff44

109063 129261 111829:19 118571:-31 119291:83 e687c4a153c29596

129263 149729 129293:24 137437:68 143617:54 143729:23 148573:-61 8f833d10db708ba8

89227 99011 89317:-74 95707:-16 4c419d38d3f82e78

79367 89225 83219:-79 85999:-42 86993:31 89071:36 c8b096f6dd1ae9be

69739 79365 3b6104aa7ada5aff

59887 69737 60679:53 60821:-32 61291:79 61813:-73 64601:-60 64871:73 65449:-98 66103:-88 6d934f6a01cd27cc

45893 50549 49739:-77 6b1ae8cdb8fa9959

41269 45891 41617:-16 44621:-48 839711f4c788bcfd

50551 59885 53069:14 54517:52 55903:-58 44917bb80471f289

36691 41267 37321:48 ff7daca3cee6df02

32237 36689 35447:47 48773dbad7790577

27743 32235 28603:20 29269:77 30649:89 30757:-51 1fa46cad0e46417b

23269 27741 23399:45 26119:-65 27689:-8 ccd7f39ffb2faf42

19031 23267 20029:82 21379:13 22157:-17 22699:5 22907:-7 4e1936a8c2bb7067

14767 19029 15959:-68 16319:-25 16421:90 16823:-39 5a96b754844c9538

10639 14765 10739:-18 11047:-8 12659:100 12799:17 12889:95 13043:-46 13297:-62 13967:-42 14419:7 14519:99 c043c836be90a13c

6709 10637 6709:76 6733:65 6947:-13 7547:25 7591:38 7757:60 8233:-6 8237:-95 8543:-4 8677:-87 8999:-95 9199:3 9473:33 9733:20 9787:72 9817:-44 9839:60 10567:-78 b323a320662e2ffc

3023 6707 3067:57 3167:96 3209:48 3343:18 3361:-16 3803:54 4013:42 4283:5 4289:-57 4337:-55 4349:16 4363:47 4451:-88 4519:13 4621:28 4721:37 4931:1 5281:-57 6143:-70 6311:-3 cd488822a57f3aa7

3 1108 3:1 5:0 7:-2 11:1 13:0 17:5 19:2 23:8 29:-11 31:-12 37:7 41:16 43:13 47:6 53:-19 59:27 61:-5 67:12 71:-2 73:11 79:-6 83:20 89:-19 97:-27 101:-29 103:-46 107:1 109:30 113:-18 127:-56 131:-12 137:56 139:67 149:-55 151:-65 157:-6 163:-55 167:21 173:-67 179:48 181:72 191:-32 193:35 197:-50 199:-81 211:-38 223:-43 229:-98 233:-64 241:-45 251:-37 257:-80 263:73 277:25 281:-4 293:-62 307:-36 311:-52 313:-25 337:41 349:8 367:100 419:-44 421:7 431:-39 433:-62 439:-64 449:-37 461:55 463:-46 467:77 487:89 499:-77 503:-45 523:10 557:96 563:0 613:50 617:-17 631:-16 673:-49 709:-65 727:79 743:-77 751:-91 769:36 773:-15 809:-35 823:99 829:39 907:-78 911:-49 937:52 953:-44 977:76 983:55 997:40 1021:11 1033:41 1051:81 4d68d2e62540a28c

1109 3021 1109:64 1123:-54 1129:31 1187:2 1217:98 1277:-1 1291:-38 1301:-76 1303:50 1307:78 1361:81 1373:81 1381:57 1399:34 1423:-13 1483:-44 1559:72 1579:-57 1613:8 1657:24 1697:27 1777:-5 1889:100 1993:-99 1997:15 2053:-26 2063:-69 2339:-6 2399:-88 2417:-100 2579:-27 3019:-96 41fa62da283a2474

32291683 36131607 33187157:60 33968041:12 5aa54c46317748a2
