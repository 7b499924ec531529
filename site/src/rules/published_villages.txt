1 df488f0d
2 e9a2b5f1
3 dbd10d49
4 4695c247
5 b86fd1bc
6 dea63de7
7 cca61bf4
8 f997f26c
9 a6ecf1fe
10 c5339307
11 1c9b81bf
12 4913be46
13 bd28201f
14 4ea6bea3
15 a5a6d45d
16 f931f33f
17 8a502c41
18 3a76732f
19 8d2cf7f1
20 a9ca0c6b
21 34cee1d3
22 c47c2afa
23 d66958f8
24 542b00ec
25 10b9a413
26 5446f4b8
27 017374fe
28 9de9ad3e
29 69de237b
30 02ce69f7
31 618f79f3
32 c485dfaf
33 88fc65d2
34 0773222f
35 e398020d
36 9d5a4655
37 bec01cdc
38 11acf22b
39 137a9093
40 7bcf30e1
41 35b1aedf
42 43912070
43 32065acd
44 07bf4c0d
45 8d28d9b8
46 1d1f8093
47 1c0800b4
48 3a7366e7
49 bfa10a0b
50 42aa3e03
51 d65cec39
52 1d26f18e
53 131617e0
54 4a211dfa
55 01c95ae0
56 a0037d0d
57 613c2b82
58 de89fbcf
59 875a6c27
60 e97d855b
61 ecb00ef5
62 76d0e207
63 1bada283
64 af342126
65 729fe1c3
66 414fb3f2
67 3908e8ba
68 bd39226a
69 9d2a34f6
70 a9ff945f
71 d60ee55b
72 d29506a1
73 688e1169
74 869758f9
75 b82f4ce9
76 855e0d40
77 67c52806
78 a3b8e750
79 cccebe51
80 7091ab98
81 2063d64f
82 5d8ede13
83 76fd7544
84 3d4616b3
85 0df4c314
86 0b148a51
87 0a17dda1
88 4dd4f30a
89 821437e9
90 82de23b7
91 8c217224
92 1c157e78
93 33f13a8c
94 04db8b59
95 0e49f366
96 a451f775
97 6cc4b84d
98 0846cf56
99 e4f927f5
100 7eea348d
101 d2125a90
102 9e78c64c
103 e71054c8
104 022afc92
105 c6724133
106 10c27da1
107 e62d488e
108 d1098116
109 3d7d2eb4
110 3728dd03
111 2ae07bf0
112 2e3fa512
113 6fe867c2
114 4845e619
115 fd73aa61
116 2f2f663d
117 7da1e11e
118 06243275
119 beeaa537
120 f4d5c651
121 a36d8fd0
122 bdea12f2
123 7e37f0a9
124 d415ac6d
125 0ad9d68a
126 589bd544
127 a29165cb
128 13f54483
129 af0f1682
130 408f37d3
131 aa88be35
132 a77b5ed4
133 3d80609f
134 6b5758e0
135 2ddd3cc9
136 41dca6ee
137 d2bbf765
138 b52dd99d
139 c488901f
140 652fd019
141 4164c49c
142 4b5e9d8e
143 5cc4c441
144 11561dfa
145 d1a248c8
146 e87e80e4
147 624120d8
148 413e6a43
149 36fe6ca1
150 c82b2471
151 b8c35670
152 50f05b95
153 ff89c3e8
154 7ee2c9a7
155 b9275b55
156 50c61598
157 a4c0222c
158 760cce26
159 8a3b9630
160 f8d43fbf
161 b872b0d0
162 72e9200e
163 18a21ddf
164 96aad577
165 6d392589
166 46a936c0
167 b4e74828
168 b81808d8
169 07ed096e
170 004b4ea4
171 393d4b5a
172 b02caabc
173 27984f4d
174 a829b673
175 a0745c10
176 2bc4b560
177 091a0358
178 975c6be8
179 d17d0ba2
180 976a0d7e
181 32c5be74
182 2888bc95
183 de38d4dd
184 6109ca5f
185 d3b685ab
186 de4e3d17
187 c9ebc19e
188 b942a0be
189 1a6c3c98
190 4b40ea7d
191 2429f255
192 3f5ff997
193 848ed67c
194 98e7fea1
195 e83ed562
196 d5440a2d
197 736a1bd6
198 d7ffe9ea
199 4b9dd8bf
200 4df2f245
201 e9fbdd02
202 f4264791
203 2efcd4be
204 f37ab664
205 ee88ec0e
206 eb827058
207 57dd76a0
208 15d2e7a5
209 2bdaf43c
210 df8f067b
211 09f74744
212 e656696e
213 dd4683f1
214 bedbc998
215 26e57a55
216 3dcebf2a
217 6f5ca274
218 1810c447
219 4a4e6cd8
220 384392a0
221 632bdee3
222 20e1c08a
223 61a45e1a
224 90567b41
225 e2ff36be
226 38411dbd
227 0d70e0e2
228 8b0ce7c3
229 6afa6b15
230 d2d14b5a
231 24cfa5ae
232 f2d261b9
233 d5c348e7
234 2f7b1b51
235 3e979178
236 d8f61aa7
237 c428e9ed
238 d9838eee
239 e3f3fca3
240 75b9c786
241 45be404f
242 5d781257
243 3b867c57
244 b06d4ec7
245 7151897a
246 aafc3d20
247 acd504a0
248 5f39dd3c
249 67a95833
250 cbbaa83a
251 0ae489e8
252 5edccfa0
253 586e932f
254 04c8315f
255 661fee55
256 6c303812
257 87fd4ecd
258 67a3e211
259 c0f4804b
260 fccfa2ae
261 34b5ef84
262 5941ac87
263 53cd592b
264 58617500
265 aca01b05
266 515b3f4f
267 55010126
268 37f53e28
269 b06d7d1f
270 061da24b
271 c544870b
272 363020ed
273 5820cb4b
274 9598ed29
275 15118b2d
276 39b433f6
277 c457a18a
278 60a81a88
279 1b2c4a31
280 c43744dd
281 f7608d61
282 13ca9e8e
283 396b752d
284 587385a3
285 ed9e9ad3
286 fe1c469b
287 9f8a692d
288 69317026
289 cb5f8b21
290 026ea53f
291 bebd0029
292 bdd03709
293 17f6ed78
294 483c79a8
295 c93d0538
296 9a3c5700
297 d4848895
298 e4929582
299 85bef30f
300 95e59d99
301 8f8f49cb
302 10d3a316
303 a5a051d0
304 41237b73
305 ad9eef4e
306 7d4a1aed
307 70aaaadb
308 59b63bb0
309 6029061c
310 c562e4e4
311 be785163
312 fbfc780f
313 7b882521
314 2fa48d0e
315 76cb425e
316 84df04b0
317 3371396c
318 2c56db08
319 fa1a005a
320 192d0ae0
321 3aabd27f
322 9403315c
323 4d5cd316
324 2553e2ee
325 3f8c836a
326 1602a63a
327 777fdc6a
328 edd04da7
329 5b0b1bd0
330 c023c2ff
331 6933ab9a
332 8a51a76b
333 add5899c
334 ae132003
335 4f1b3790
336 01b6f443
337 fffeb933
338 685a0796
339 b40f5351
340 3ee5376e
341 902b2966
342 69933c49
343 b8019a17
344 9081ea60
345 4f15402e
346 733f0664
347 71056ee2
348 2b35c8ed
349 0566cfe6
350 2cde087e
351 ab649682
352 203d516d
353 0c3189c3
354 de85105b
355 11878a3f
356 153868da
357 3fc50a76
358 477983c6
359 a7bbfc19
360 fb9f6511
361 3853479a
362 f066be27
363 a4d46ea2
364 1246d868
365 263bdbde
366 40dca1d0
367 8e0662b0
368 eb389b85
369 6145df3f
370 298d1d0e
371 fe17750e
372 14e91a78
373 da354f47
374 6cc807a4
375 08e45999
376 386cf47e
377 3295b104
378 bfe195ae
379 4c835f5f
380 f8c88442
381 a202d7a8
382 bbd30a06
383 3d20782c
384 ca4f660f
385 ebb228dc
386 58f05e90
387 33cae8b4
388 0e40a205
389 86cf0959
390 c3c2d2ea
391 7e7e64cd
392 45afa680
393 c65011f6
394 077d5218
395 ae602a47
396 f92a29c4
397 05a30f5a
398 9d0b45d2
399 76f9f5dc
400 7a152f8f
401 f73a3db4
402 de6aed47
403 16515bfe
404 d4a36b63
405 3b42e675
406 7f655474
407 034739c4
408 fbcfd3e0
409 a41465d6
410 2bf2dbbb
411 61fff79b
412 9a3dd4fe
413 9c5b7d79
414 783e4482
415 ed376080
416 3030eb2c
417 c2103c76
418 a9fb5fa9
419 1dce7902
420 2c37d0bb
421 e0a1ea0c
422 a27ceab2
423 a3d68293
424 360f2a47
425 1701046f
426 45815365
427 9ac0ec6d
428 7a40ff32
429 38bd3216
430 2592b60e
431 13b24712
432 32dbb94d
433 d9c4c67a
434 8709a580
435 78a61ae8
436 b322c554
437 bc02e1c1
438 61962a95
439 c55a11d1
440 c4b941a0
441 6abe3c1a
442 e43114af
443 1c34d39a
444 246a5d9b
445 96536bbd
446 67659a38
447 fba4c082
448 3b339c44
449 13420852
450 6e08cacb
451 87847973
452 02f18352
453 38137de6
454 0d176559
455 dce7755e
456 0f9853d2
457 7267b6c5
458 fd66d1a1
459 5c710de8
460 a35a2217
461 d3db58c8
462 7c50675d
463 84a9f72b
464 03d06f58
465 9118c015
466 b24c670c
467 fffdbe83
468 9cd188b1
469 d4e6da3f
470 17918954
471 ef1d066a
472 01df39d4
473 20e9b581
474 b3516cec
475 a2948b6b
476 a193a668
477 f4eca5f2
478 227a585a
479 95e70514
480 6e2024d1
481 292be4a2
482 85d24137
483 ac390e0f
484 201da2b5
485 647eae13
486 5a93c274
487 82db0e9e
488 57776c3f
489 6476ab69
490 13528017
491 27849c8e
492 8e950fcb
493 8bafa3b6
494 d594299b
495 7fb28c2b
496 8f991dba
497 f9a8d366
498 86671660
499 46425091
500 3280163a
501 d471ae4a
502 08f49025
503 812e7bb3
504 df0f0e8d
505 00a2bb4d
506 051867f2
507 cd25fda7
508 ec5fd5f1
509 12141a8c
510 6d726033
511 f4d3ab92
512 b4c35051
513 34bbb803
514 f0beb004
515 ece6b31f
516 a12c4f3b
517 23545590
518 eabd8b10
519 7c96755b
520 c19feeca
521 111eddce
522 50cb11af
523 6d20ca0d
524 146831ae
525 6835bd1f
526 257eecd5
527 27bfb1cb
528 41171ff7
529 7af77274
530 bc9d747e
531 5909a239
532 2d4bd3c7
533 b4b879b3
534 1c27f6f8
535 64a12827
536 85bf570b
537 814f299b
538 836ec4a0
539 9a0517c9
540 2e76ae39
541 0c89143e
542 da24fc0f
543 f3547d41
544 6bdcddc0
545 871d6f9a
546 30a919db
547 02c979e9
548 b0bc0f46
549 3e74828b
550 6932e2df
551 d5d06065
552 3c22bd50
553 54400b83
554 da211bbc
555 03322322
556 54b4d401
557 ff3e1bc3
558 81a92d16
559 af00633c
560 d2a99b11
561 17dbfa3a
562 bee43ce5
563 7523c56d
564 4127976a
565 a2d13127
566 ca2c6784
567 69df9cdc
568 25b7dcee
569 fb0d952f
570 a31b2b8e
571 c328f82e
572 58a08504
573 186d9e52
574 8046eef6
575 7af632ed
576 1ec63915
577 0a1a4124
578 039a5bff
579 e556a8eb
580 f8a52ec4
581 6d7d33bf
582 b0e24b2d
583 20f2ca17
584 675704e8
585 edfd4dc0
586 fec773d9
587 f1497de5
588 74f3df0f
589 5d600f30
590 4afc3ed1
591 faf4e957
592 58759371
593 f29b19a4
594 1a2257ad
595 a1514353
596 2b89147c
597 e11a8ebf
598 b3c8af0c
599 a38f93b9
600 c6b308bc
601 153b4b38
602 c6ca21e1
603 0a9878d9
604 d286cfaa
605 d6d55acf
606 6f60366c
607 9d8672ec
608 b38cf41e
609 5af1fc90
610 61805aad
611 c0798be1
612 fdb53a83
613 07b7af68
614 72e60776
615 0ad7f38c
616 d7edf8f8
617 df0a0e5b
618 56380bae
619 6d007fef
620 851904cf
621 53e30f98
622 84d04d30
623 547464d7
624 74e7463c
625 9c6467e7
626 6f6a5d4d
627 ae27db87
628 47059d0c
629 a499399c
630 0ec3558c
631 7e55a144
632 ff0c279d
633 3657ebfa
634 596ffe1a
635 d8a48b9a
636 054aaa1f
637 a5582db9
638 a0103130
639 26718089
640 2d20863e
641 8fdfcabc
642 f233f0e2
643 6c18b812
644 dca6935d
645 81eadd97
646 af7f6fd3
647 e68775d5
648 afc606a5
649 eceffd59
650 ba3bae58
651 534eeb2e
652 efaa4a6a
653 ec1c4abb
654 e228d65f
655 407a6246
656 e39567f2
657 7622a6a1
658 43c6ff72
659 a5c0db5f
660 9929ebb6
661 e874c358
662 f4aa1f72
663 214dbdce
664 3110005f
665 3abe1378
666 4ede72dd
667 e42c0a99
668 e337748e
669 1532d5b1
670 0f56faf3
671 00373354
672 d377051a
673 3e9ed81e
674 4963d053
675 71d6464d
676 ac158d62
677 b3428a0b
678 fb66ebb7
679 d00c1493
680 2ccd0fe9
681 fdf1321c
682 6e7f5184
683 fc035559
684 30ecf072
685 905a86e6
686 ae038f0b
687 3c9ae054
688 d6c124d8
689 fd472ec1
690 75f132be
691 34e7d46b
692 c4027075
693 0f382e64
694 c23d1313
695 7eed5bde
696 1ba870a8
697 8c0c16c3
698 1d47e7bb
699 2868077c
700 d70bc20e
701 0402f11f
702 50a8a9b7
703 a0be30c1
704 9b37d207
705 dfb239eb
706 12675f52
707 9c04d554
708 7745f532
709 bde708c2
710 9cae003e
711 1744836a
712 9dada89b
713 9cd70e66
714 043ffa37
715 d054422c
716 095004be
717 1cced8e7
718 4dc72dcc
719 5a859532
720 d1b32ab2
721 e0267da5
722 208a8d05
723 fc68157c
724 00304df0
725 2041f245
726 8590d062
727 6a4e14b9
728 fab09b47
729 e34fd42e
730 a7b34d93
731 8c7487cf
732 89c827a5
733 75328cf4
734 f311691e
735 fcfc06e5
736 df6af8d0
737 613fd1df
738 3f2d5450
739 30885499
740 4d38c1b8
741 d613cce2
742 038d5e26
743 21c66cf8
744 fe5b7a35
745 ab2711a3
746 d7857ca6
747 eab44590
748 05a428ac
749 59fca692
750 f2843213
751 4b291916
752 05272807
753 0573574f
754 985ce892
755 fd22f509
756 e1f51f8e
757 280cdf5d
758 b958587d
759 f763c588
760 2389b979
761 d32ad555
762 e7336fc5
763 56efae7c
764 4bccb0bb
765 945e6a70
766 f604f1f8
767 52f0f65c
768 c50a9627
769 ecf26f12
770 bbc006ac
771 0a1a5914
772 62ef662b
773 53574fbc
774 91e8b43c
775 8bf487cd
776 d0da00e2
777 c6414dfd
778 70ed589a
779 475ee23a
780 12ed95aa
781 fdd6a5bb
782 6444531a
783 a51705c6
784 11262100
785 6b177616
786 1ffaef4a
787 808d5414
788 18a6b446
789 cca4af09
790 2e7b47b1
791 539bb51b
792 5e2a9ba7
793 9493eb15
794 2416c326
795 03f7229a
796 a9926945
797 75f38a9c
798 963ff483
799 1904f86c
800 baa9c81e
801 59816fb1
802 ed33eb89
803 608f6977
804 8cfce5cb
805 4cdfd9a9
806 da02a7f6
807 c7baba6f
808 4e47116c
809 6bb6e6f3
810 54a29dea
811 371983fc
812 8fc6746d
813 a2bbcb0f
814 674eac23
815 e128e772
816 e45a4139
817 3786a84d
818 0fc69985
819 eb40d004
820 7994d105
821 5d7371e2
822 dbfc7cf9
823 181435f9
824 38629c50
825 e38b110a
826 6ec24798
827 8e1dfbb1
828 c6515594
829 51f6c469
830 6bfe30c3
831 c907e475
832 21983184
833 2558a4cd
834 932cbd44
835 edf47ce5
836 2cc38900
837 35ea7dc2
838 d3ec7e9c
839 bf0fe0ea
840 25998924
841 86d010d5
842 9325a942
843 57364e4e
844 085eff3e
845 99a63fe9
846 ecda7bcd
847 2940d90b
848 9e85faa3
849 bfdcdbd4
850 1bdc6ac1
851 2ba7ca37
852 078786b3
853 9bb39402
854 b24a1f97
855 60ab0d9d
856 bbcbe012
857 f36c77cb
858 e0e74882
859 c5b5c686
860 349dc7d0
861 3e962c0a
862 8e29b206
863 2d62ebd0
864 dd84b53b
865 3b69f183
866 90cb6c85
867 0f7dad78
868 77e0d4b3
869 d0920043
870 4ab95f25
871 09042ca8
872 522d4167
873 09d0751c
874 5ee0f64a
875 583df82e
876 4ae5e362
877 a9199f99
878 821c73f2
879 52b9ccf7
880 dbf219ba
881 07f8f7ed
882 1babbc96
883 128751c3
884 285fe2b8
885 b33a80fe
886 1485e8a9
887 7572ccbb
888 bf89ae45
889 3f341315
890 b740bdbc
891 0ddd91b6
892 1e85e7ee
893 181aec0c
894 f0feb7b6
895 ce93a202
896 012920c3
897 bffbe169
898 4fa0d2cb
899 a0e77322
900 d330bc8e
901 dd0ad4a9
902 bd39c2c0
903 04b1a43d
904 828221a6
905 597b1885
906 ab26825e
907 a8358367
908 f28377a4
909 efe9e82a
910 40f81670
911 f48a6783
912 23008ab5
913 68674797
914 b8f25cce
915 33db3c9e
916 7ee6cbd1
917 f8736ac1
918 c73c3e26
919 095cab20
920 dc6469ea
921 b2ba7bba
922 289cd991
923 c1b2a2f0
924 c577071a
925 c99807ea
926 f822fe80
927 ff3321de
928 5f2fc277
929 005c0298
930 31d7867c
931 d738616b
932 443acc9f
933 c06269b9
934 536edb9d
935 9474bdc7
936 62051993
937 f5b42182
938 a7ac0c7c
939 8d13821a
940 074abe1b
941 0c504ae6
942 1662d9ec
943 d0fb6921
944 58216c6d
945 f1e51a59
946 5e43d1da
947 9ca8f77a
948 d536ce9d
949 a2bdb3bf
950 ec8eb33e
951 bd85e8e5
952 b5b94b55
953 e3efdeff
954 1b7a1c9c
955 5d9e29a6
956 8a53d0e5
957 8ebdd3f3
958 cf6e354c
959 c04d03e7
960 95469929
961 0d2efe55
962 e1904bb6
963 47db0b5f
964 0a6df2b7
965 41f6ed67
966 7000fbed
967 4531e3fa
968 2aa3114f
969 edb2baf4
970 457a94da
971 57d8f54b
972 6924b8d5
973 50a1c9e5
974 7c6894e9
975 bca9e5aa
976 4dae98b8
977 169d8889
978 6e6db3e1
979 a1b16b0e
980 014b6832
981 ce891a24
982 579c9e6d
983 1fafa30d
984 54cde5d0
985 3a460786
986 e071f3d7
987 ee827447
988 ac87542e
989 aeee564a
990 ec4ec40c
991 47143f8f
992 8fb7da7a
993 590441c0
994 fee64e70
995 3f238a42
996 35a025ab
997 4ec92e57
998 aa06819d
999 a91812bc
