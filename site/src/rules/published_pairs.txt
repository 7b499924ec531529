1 fa70f2b6
2 e0af504f
3 a6d961f4
4 cb08f81c
5 fd861a9b
6 355d48ea
7 61a27a8e
8 d00934b8
9 ed160bbe
10 d5733e91
11 2317bc19
12 1388ca8f
13 91bcabd6
14 df9e6258
15 c3fbcb03
16 16a7a0d9
17 21fb3d5f
18 58284869
19 eb41662b
20 2c56f3dd
21 3c98cdd5
22 0bf41a7b
23 bb3e30c6
24 55b100a4
25 ab90ec18
26 0f921c8f
27 fde89da1
28 3bb76077
29 fa04959b
30 5ee9978f
31 1ac9aa89
32 a288eb08
33 0a6a92ea
34 f4702708
35 daff2078
36 1d2af7a3
37 e87e3dc0
38 489c6e19
39 84ccf8a8
40 b7146968
41 1bac547c
42 2ee9b57b
43 ac144da2
44 340371f8
45 76c9a2b5
46 5db62bcf
47 5759ce38
48 15258657
49 9c19fc5c
50 2176a937
51 87dff37a
52 012cddb3
53 fe540ee6
54 bb18c057
55 d1823871
56 e254c0f6
57 9bab4336
58 9585e6ed
59 b9437689
60 a5291c35
61 cd324c91
62 ea0a66ce
63 53533e8e
64 7db20b1e
65 aa9f9c99
66 99be1d0f
67 34bc4762
68 aab9964a
69 ec8b2831
70 c61b82d3
71 9fe1765c
72 8d5afd3b
73 50a2c533
74 5eac27cb
75 357cae8d
76 2b41eb37
77 8c91677f
78 07ed973e
79 6a136bc6
80 cceaf2dc
81 5ad9b4ec
82 06404807
83 6ee3418f
84 fcd3b4ce
85 f167f036
86 5223a8c0
87 0635e23b
88 c66dbdc4
89 a83b8b1d
90 0f197678
91 d2eba36b
92 525ea92c
93 3429625e
94 c6f7323e
95 4b76e569
96 c9e1cabc
97 3f625d32
98 8cd1d443
99 734e58b1
100 482c4af9
101 029542e3
102 bb9fc68d
103 b8998a32
104 3a0057ae
105 bc62bf1b
106 44c8f66d
107 50786bf8
108 184be180
109 cd93edf1
110 a5091bdd
111 c395557b
112 43a6e910
113 fc3affbd
114 81909146
115 65f9123c
116 099067d6
117 e653bfb9
118 92876374
119 900c3391
120 d79662b7
121 f05cdefd
122 e8479394
123 6c1ec29d
124 993c1bae
125 7fa8f2cc
126 60261a97
127 0520ed99
128 98566275
129 65fa9b4f
130 edbc6c7d
131 0f39187c
132 7eb07fd6
133 95181567
134 279f4b6c
135 652ac725
136 a558730a
137 0f3cf344
138 bc180168
139 d9a31b57
140 ab893e12
141 a2307885
142 dde92c9f
143 fd07efea
144 cc4957b0
145 d00b0d54
146 fca1b966
147 bdd61fae
148 b94cfd9d
149 cfb11f97
150 add72f9c
151 119e80bc
152 5a5abb2e
153 22531499
154 ea490155
155 1d0411cf
156 a7ff30a4
157 3d14a2ce
158 7b6b5653
159 01015d4d
160 98cb1614
161 bb3ea1eb
162 56d3edfb
163 0a71f209
164 48331d0f
165 6aa5ebcf
166 cd39a96d
167 c8ca3813
168 c607c0b7
169 a09f2e39
170 98342261
171 03974ffb
172 5268bf55
173 39c47be7
174 e7ab9fe0
175 a3e26948
176 376018a1
177 4cbe0477
178 ffa51908
179 0cd00309
180 78546342
181 7d5561c4
182 ac7dd10e
183 7fe881b1
184 85031ff8
185 33bbd05a
186 72d79ce1
187 9cfa1e00
188 3f975ed0
189 ed4398ff
190 15c9f4e1
191 68da4162
192 696fdf95
193 b30d6527
194 afe2e4ad
195 8a035669
196 85b56c2a
197 b549e926
198 0ab4c766
199 a5bdd763
200 0ec83dd0
201 d6eb409a
202 1c4519c0
203 a589478d
204 4e3d302b
205 2ebb296c
206 823d6cda
207 dc797af9
208 f78d8077
209 ecd5056e
210 e341f5e1
211 77656549
212 be0518e9
213 352df610
214 d01e0cbb
215 87107886
216 5fd84248
217 facff0ec
218 a94cc05c
219 8a2d731e
220 b638a72d
221 e8a39554
222 c7d1a4d6
223 40b710eb
224 6fa0aae5
225 1be59f04
226 6abee908
227 b3cbbdd1
228 dc11522d
229 92059f70
230 2d07c4d9
231 e45c2bcb
232 0000a0fa
233 45593951
234 4046607e
235 92d4b3c8
236 ddd2c9ae
237 96b91086
238 7ec1047b
239 a8d86dc6
240 b2187346
241 e33b0156
242 92853720
243 fd15d150
244 c75924e2
245 aa1e6e11
246 bc96fbda
247 0c559077
248 0dd61db4
249 dc730c75
250 c43a135c
251 f61541b3
252 858ae396
253 0f0d36fe
254 da435af0
255 66fa3566
256 6dc5fe2d
257 bdd6ae15
258 9aa12f00
259 b84f2977
260 c4fae23a
261 4ae1d468
262 3170d991
263 79bfa24b
264 7115139f
265 1a784ba6
266 a00c7cc6
267 87819f4d
268 5da0178a
269 974c8305
270 c93efbde
271 be670d0e
272 084a1ded
273 c79790c0
274 4a698d3c
275 c9a07d3b
276 9c03f806
277 2c0bbeda
278 00da278d
279 4855284e
280 6ea8e4ee
281 fda8e8f4
282 f0d84589
283 c235a760
284 8eaf5dd8
285 5763728d
286 bccd73b0
287 e234c47e
288 ffaee052
289 a0472b2c
290 32990c04
291 ae1c8246
292 cbf8e785
293 fd43dcf0
294 0dbf8509
295 b184e8d9
296 afa703f0
297 326e847c
298 a3a98285
299 1a21e8b2
300 463ea10e
301 afabea57
302 8c74866c
303 196593ce
304 7ac30a4a
305 e6f3ddb1
306 642c54ad
307 4ed652c7
308 f7179aeb
309 d3fc21e8
310 987867dc
311 e250e7d7
312 cead499d
313 e0fd3a27
314 89650d17
315 3b615a39
316 e051e759
317 5923c9c9
318 4cb36dba
319 84653c6c
320 a8650b13
321 c0e4bc0f
322 08b330de
323 d01cf772
324 2e5315f7
325 f4552738
326 9fd06819
327 b79f11d6
328 eaa2126b
329 48e8db5b
330 cac72d60
331 225e6104
332 5522c243
333 70e351f1
334 ad70f51a
335 7a12f24f
336 9e54a065
337 d208c0d7
338 94f61657
339 fc2c5489
340 cce1d3df
341 121b28f2
342 9849ec8b
343 60e6d39c
344 fc9fa3af
345 e560f06d
346 d91ba523
347 8c9dd22a
348 a2c235ab
349 3f53fda4
350 b74c60ed
351 d33617c6
352 29e48b37
353 838fdf8a
354 141f8d61
355 4963b0d3
356 37020827
357 c25ed62f
358 3f5ab951
359 98e22433
360 29d22804
361 cb602f5f
362 c6561cc1
363 d70f8e89
364 1c05ba73
365 75018311
366 a759d118
367 165b4314
368 59dbace5
369 afbf281c
370 c18a66f1
371 3808ec1d
372 b5681ead
373 acdedbb5
374 1e1f2430
375 d95431a6
376 86c2b146
377 1fc8ea3f
378 f9eed10a
379 65b30df6
380 c7ff3736
381 5d52f768
382 f324939b
383 7d0f81b5
384 8fb2734b
385 f57643b6
386 6b7afd38
387 da846da2
388 3101cf5c
389 8b6943b0
390 3bbc6663
391 ade855d8
392 2f8ade5c
393 3bc9dd7a
394 68ee0eba
395 42e20293
396 106ac731
397 14b98335
398 a851c725
399 624ae804
400 8061e272
401 1a8eb1cd
402 373aad84
403 70924705
404 50d56ce6
405 2a006457
406 96bce209
407 1e63ace6
408 643d165d
409 8ee2af20
410 53ab1bed
411 90449881
412 79948cd4
413 40da58da
414 688633db
415 be061469
416 a9df3687
417 7b7bf44b
418 3f01ad69
419 f9e6521d
420 0b76351d
421 25df3a2d
422 e49b2517
423 8199ece0
424 bdaea6cf
425 1e302cd1
426 f922947d
427 20c5e4ec
428 4c44a0b4
429 769ff0eb
430 c338a4b2
431 ee7948b9
432 b65ce9cb
433 e90f0527
434 f91df18d
435 048fbde3
436 d7859b50
437 dc510f7b
438 037f8ac1
439 32e9ce22
440 d96fd844
441 197d8bf5
442 31a8963f
443 e9f0cc6c
444 4e762205
445 6f29e823
446 508795a4
447 14e264f0
448 e50f1760
449 efb965b7
450 5cee6cde
451 a02678f6
452 e9128c9b
453 b0a4af9c
454 d64b8aee
455 bd5a2974
456 f6bcb22c
457 3ad3cd36
458 92967683
459 074f6173
460 7876716a
461 526ecbdc
462 0a6c3a49
463 b45738d2
464 c8349b71
465 4a141ef3
466 2c85e257
467 2dd352e5
468 55e63ba2
469 5e46bb72
470 f11beefd
471 79602c13
472 2e399f56
473 a34c8aab
474 8f766113
475 d8670391
476 d28a1be4
477 c2b86111
478 8384ed7b
479 02515fdb
480 795cc48f
481 e94ad820
482 3ca595de
483 6aa9d761
484 f08b4712
485 beed8188
486 0ef52809
487 9dec503e
488 feb72e24
489 3de47c59
490 0ff5958c
491 b8b17537
492 b5e25860
493 eef98e36
494 4719e0be
495 dc36571f
496 b7fdaafc
497 f95eb829
498 c67b76b7
499 526ea0a9
500 75b3028d
501 83558d0e
502 035afab7
503 5e32a220
504 9797eca8
505 c8df06fb
506 c3285598
507 78a29b3c
508 56d3a74c
509 438cc8ef
510 89e05c9f
511 b29c7b2a
512 8d98303b
513 402088e5
514 d0463ea9
515 aa28c479
516 d31dbaf8
517 a6dfb35d
518 dcf17512
519 f0c6285a
520 b7c3e22e
521 8ecc5ea1
522 72355a51
523 12b06a10
524 e981bd97
525 af7d1202
526 8f559729
527 420534ef
528 78c9a38f
529 59705cd4
530 17527130
531 bd2d0ef6
532 cc928ef3
533 a768ce92
534 e8469753
535 cf927545
536 ace7c84c
537 d8b66e80
538 948467a2
539 8d475b19
540 81719e77
541 57be485f
542 ab9efa54
543 28acc150
544 5dc568bf
545 6b355954
546 c5fea0f3
547 2cd683d1
548 e986aca4
549 8fff6ded
550 8a82a189
551 9648a27b
552 e2b502be
553 7af36e7e
554 5b292129
555 68ba2d86
556 47bf3856
557 fc8b2d50
558 ef59986b
559 3f3b4c02
560 9e3705ac
561 3ee94209
562 bb2215de
563 9da46232
564 6e7142ab
565 ecf5085f
566 e7fdff9b
567 5c5dad02
568 a9690384
569 56f05f03
570 785d33ee
571 61752d5c
572 3d178264
573 7af80f30
574 51a6d623
575 69dc4940
576 317ca3ae
577 4dfb643b
578 792bb5e8
579 6c366212
580 02ec8086
581 9f0aeda1
582 ae2678a9
583 074f5c82
584 213e514c
585 3550c226
586 80e3b92a
587 5a98d504
588 bee8cc73
589 c7314129
590 7cba08b3
591 a4ae0eb8
592 356ed730
593 91789715
594 0b6ef311
595 10e114bd
596 4107cb72
597 5cb50bcb
598 beb1b0b3
599 c84b2012
600 e9070005
601 79710a63
602 d0c4465a
603 b4571508
604 e6c4dc44
605 95491eb7
606 8c563a03
607 c341689a
608 6a26051c
609 dfee9f9f
610 877014b3
611 5c650bca
612 9adc61a0
613 2aa5ae43
614 ff401cd6
615 708e639f
616 68bd9095
617 e4c1ee76
618 66e45364
619 bb27d79c
620 c462bb9c
621 62054361
622 af3829a7
623 94d00ed8
624 acf7ac21
625 524c5ff9
626 73cfae8c
627 f796f7aa
628 25b639a3
629 996360ef
630 96b673b0
631 b0eb3c93
632 3f3ac12e
633 5d6fcc48
634 4bc5753c
635 cfe775bf
636 70ed8461
637 f9263ce4
638 bc98d3fb
639 409bedf2
640 45935633
641 7c00297e
642 431ea5fe
643 ea631246
644 d1d807c7
645 6ca34cb4
646 0122891d
647 7cd4c274
648 a73f33d6
649 bef65cc0
650 441abaa0
651 911b910f
652 c58c3d32
653 e1d93c73
654 213544eb
655 ecca8ba5
656 3102c339
657 fc79fcc3
658 2282a6ef
659 c35104f4
660 91ae0578
661 948467a2
662 79eb53ad
663 8f0b8f22
664 3f2bdd00
665 04417159
666 ce1982e2
667 b3822083
668 4fd24ed0
669 0ee0c475
670 c2fd391f
671 79652ff5
672 1d9c7980
673 6ea94283
674 0dc3b129
675 dbee6468
676 72d477c5
677 7c109034
678 b982ff2e
679 2ef2a766
680 309b6513
681 471aba7e
682 71bfcf15
683 230e89a2
684 42a2d91a
685 8487a4ef
686 3086b40e
687 19184445
688 8517d05b
689 1aa3a255
690 450246cf
691 3b9df5e8
692 855b1b39
693 a3bc5e94
694 2d616660
695 35dadd04
696 ae450db0
697 d7e3b76c
698 2fb308cb
699 139128b3
700 6d16af9e
701 ab947b8f
702 2568beb7
703 c5ce0d47
704 99160f6e
705 54bab51f
706 ea9f4a15
707 ea69f37b
708 f7459668
709 1120f5da
710 f31e5086
711 1b92ede4
712 ba152288
713 c815dc82
714 c131f186
715 4ff1dec6
716 9c0276af
717 f098103f
718 8783403c
719 e4cdf923
720 0467ea6e
721 a8f608c8
722 66ec848a
723 116a2202
724 114ed1e8
725 5d4b9cb8
726 e2868258
727 d37d6be0
728 eb8f64e3
729 1eb6591a
730 040f6f0b
731 ec5cbad4
732 23833a07
733 fb0d0e59
734 a5f48915
735 ae355a13
736 ddc1bd52
737 7db09437
738 4469cbfd
739 7208da39
740 ed10cf50
741 161ad0aa
742 fddefdd0
743 c9a02dbd
744 7428d721
745 66974fdc
746 7962c787
747 6f1d2d11
748 b8b0fb21
749 d09cbde1
750 4e81b7e4
751 07bb183d
752 a841c664
753 6d0cc83f
754 df1ec893
755 e0dfcf20
756 c1e9a162
757 0e27724e
758 4f1eab38
759 64b103da
760 778005cb
761 b68c6c6d
762 ed478053
763 3b7259ab
764 c1cf1def
765 e16def57
766 b6f1c722
767 b5f9aeb1
768 79727a67
769 46e9e5fd
770 79040410
771 a3845e9d
772 43af72e0
773 c20fcaa2
774 028c88e8
775 a22ea9d8
776 b7efe35e
777 f7c9a4f2
778 32746150
779 9a64c186
780 f4ac70d0
781 fa54620a
782 3dcbb16e
783 0beea300
784 35421a99
785 0e21b39c
786 9dc0fa0c
787 025a44a7
788 ecf5085f
789 42ddbe86
790 19c9a66a
791 64851f95
792 1bc3a9e4
793 adf18709
794 f9084e27
795 a4ea3656
796 5a8a2ede
797 b6005917
798 aacdd09c
799 bdadf241
800 b0bfea52
801 9a404425
802 82bb7e21
803 2c6a8b23
804 af76cbf7
805 12f267a9
806 a33a3464
807 f0acc98a
808 a44fdeb2
809 cc217e35
810 663dda2a
811 f6d4eb81
812 1bd9622b
813 be9204f5
814 5afcaaef
815 b39e6fee
816 2c191051
817 2f8c0a85
818 85e4cf6e
819 fcd99036
820 b3696ccf
821 e60327a0
822 0dd8defa
823 9459d3b3
824 e26547ca
825 945a69b2
826 4aa9da42
827 bc79a7fe
828 2ddd9e06
829 b95029d6
830 62d88997
831 e843b79b
832 4d637e29
833 70e7f170
834 8a88a14b
835 d5adba39
836 f1534ecd
837 78a89952
838 36a6c795
839 c40348c4
840 3b4f3cb7
841 d4c39ba3
842 663779cb
843 73419407
844 777460f7
845 c8f5bd39
846 b1f490eb
847 c5a0e213
848 24b9f6cb
849 da9cd388
850 0e9c7f55
851 cb9b924f
852 5b965815
853 190a1aea
854 68e5bfe2
855 3375e9fe
856 d1e3c0a3
857 c0b3c93b
858 82965d61
859 4b1b89ff
860 f1362c27
861 ec3ad966
862 e1b19d63
863 9714c348
864 458465ca
865 a606397e
866 51a654af
867 2c3ad8d7
868 3cea0f73
869 1c84db57
870 50771688
871 f4621e2f
872 4facdda2
873 020b8625
874 f2e23d45
875 45383ed2
876 1c424253
877 f8b8a8b8
878 4f7928ac
879 330f664c
880 9b5212f1
881 91a83b96
882 4f148365
883 06bfc070
884 db148b9f
885 60d1d42a
886 c9a5122e
887 610cfb30
888 2861f16a
889 814d40ab
890 fbd48e66
891 daac4024
892 6039668e
893 1029b9ee
894 55beb8cd
895 86e9ca29
896 9b861a7d
897 4400f030
898 6cdc7255
899 354b5224
900 4f48b86f
901 8b5ad20d
902 11fcd4ad
903 20bd3b18
904 b86b3f34
905 55d48c76
906 05133ca6
907 0af2fe13
908 3c741e95
909 be82155d
910 53829095
911 7320a861
912 13753059
913 dcd112ea
914 ed4c238c
915 9286cb81
916 d6b3dcb5
917 7af52b9c
918 4647eaea
919 da168b84
920 958c1b8c
921 6785aa2b
922 380cb0d4
923 39650563
924 8582494c
925 c699d27c
926 adf649e5
927 7ae7aa0b
928 6647e501
929 7c6092b8
930 8bd9c47c
931 2e66555b
932 888776d9
933 ebfc55b4
934 4d0863a2
935 daf99997
936 6eed744b
937 50516b9c
938 81bd8653
939 3564ebab
940 557537f4
941 4731a4d9
942 0a7eca34
943 d876fcfe
944 6568fe21
945 f5036927
946 108de1c8
947 d8e4807e
948 2637645c
949 076c3251
950 5f6380ce
951 aa445216
952 7aa8aa15
953 6d4a9893
954 c1165636
955 9f9a76d8
956 d29acc99
957 05f76e88
958 9c793b95
959 61348aff
960 33727c88
961 d3c708a8
962 27c5db69
963 e56df0fe
964 000d648a
965 741faa42
966 0559d970
967 983994be
968 0ad9c08a
969 83de2af7
970 95b4c6a1
971 c3760933
972 1610f51d
973 9fde682e
974 8a9bbe85
975 9983332b
976 782ba669
977 0d6c5658
978 af18d2b5
979 e5051f33
980 8e34f646
981 0f9488f3
982 62bbb2f2
983 16e19a28
984 6a1f6f60
985 2c6ea647
986 3189ed09
987 a46d256b
988 45386411
989 b8e9f4d3
990 11647ac2
991 19abef17
992 7f368693
993 b89bc22b
994 3806a5e8
995 19de24ff
996 cf64667a
997 471fb907
998 2c8fa632
999 2ddb227c
