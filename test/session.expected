Page 1: checksum aa6e640e57309821, 49316 KiB held, 2788 for separation, 2720 for rare types
Page 2: checksum 9442abbb613e544f, 107168 KiB held, 4396 for separation, 4320 for rare types
Page 3: checksum ffa48837172c88f3, 166644 KiB held, 5768 for separation, 5680 for rare types
Page 4: checksum 80c68270be4babff, 213028 KiB held, 6888 for separation, 6784 for rare types
Page 5: checksum 9d1a94c1389e3e9f, 270840 KiB held, 7664 for separation, 7540 for rare types
Page 6: checksum 2a2045fef936c138, 292824 KiB held, 21840 for separation, 8692 for rare types
Page 7: checksum 34fec6f2e7a5b79f, 308144 KiB held, 30528 for separation, 9932 for rare types
Page 8: checksum 55e2f6a1260118ce, 317180 KiB held, 35168 for separation, 10804 for rare types
Page 9: checksum cb6963018abb677f, 325600 KiB held, 34108 for separation, 11484 for rare types
Page 10: checksum 2fcb5738187bc4b7, 336724 KiB held, 38688 for separation, 12596 for rare types
Page 11: checksum 0679ce7185cf5733, 344708 KiB held, 40204 for separation, 13124 for rare types
Page 12: checksum 510ff3d2efeb2be9, 349248 KiB held, 43280 for separation, 13624 for rare types
Page 13: checksum f1331be75f8d3af4, 351560 KiB held, 43632 for separation, 13964 for rare types
Page 14: checksum 8d1901927923ec53, 356112 KiB held, 45060 for separation, 14236 for rare types
Page 15: checksum e968e5801cb121a3, 359412 KiB held, 45880 for separation, 14532 for rare types
Page 16: checksum de2334938a5363fe, 363576 KiB held, 48568 for separation, 14780 for rare types
Page 17: checksum 0a6135d4b92da7d2, 367392 KiB held, 50656 for separation, 15028 for rare types
Page 18: checksum 9861cba1829486cc, 369616 KiB held, 48816 for separation, 15388 for rare types
Page 19: checksum c38e595ba1853e14, 371108 KiB held, 48128 for separation, 15948 for rare types
Page 20: checksum ccd9ca179d9fa24a, 371636 KiB held, 46704 for separation, 16076 for rare types
Page 21: checksum 96b1b522d06cb717, 374224 KiB held, 48668 for separation, 16220 for rare types
Page 22: checksum 903773223b31f4ee, 376464 KiB held, 48316 for separation, 16324 for rare types
Page 23: checksum 31b64f02056ec7d8, 378364 KiB held, 48372 for separation, 16624 for rare types
Page 24: checksum 3982cff9a19bb212, 379892 KiB held, 49900 for separation, 16748 for rare types
Page 25: checksum 7ae292ad1d6705c2, 380416 KiB held, 50232 for separation, 17000 for rare types
Page 26: checksum e0e78188c94c50bb, 380764 KiB held, 50548 for separation, 17068 for rare types
Page 27: checksum 97991ad366a9cc18, 381812 KiB held, 51484 for separation, 17344 for rare types
Page 28: checksum 9e075718f5c215c2, 384356 KiB held, 52744 for separation, 17372 for rare types
Page 29: checksum fea8a1017679b25c, 385424 KiB held, 51040 for separation, 17500 for rare types
Page 30: checksum 22f41237c09057c0, 387532 KiB held, 53148 for separation, 17976 for rare types
Page 31: checksum 36b979de150c635a, 388912 KiB held, 53012 for separation, 18032 for rare types
Page 32: checksum 508545d8c61eac29, 390232 KiB held, 52836 for separation, 18056 for rare types
Page 33: checksum 351498b6977545a7, 390788 KiB held, 53392 for separation, 18332 for rare types
Page 34: checksum 844af1a83fa1ca78, 391472 KiB held, 53996 for separation, 18516 for rare types
Page 35: checksum ded35d38d2a56c71, 392500 KiB held, 55024 for separation, 18620 for rare types
Page 36: checksum b44d521e16b50932, 392928 KiB held, 55452 for separation, 18840 for rare types
Page 37: checksum ca65c08fa2905b43, 393180 KiB held, 55600 for separation, 18760 for rare types
Page 38: checksum 2138d24191ce4bcb, 394260 KiB held, 56668 for separation, 18876 for rare types
Page 39: checksum 70dc4f73ca651b5e, 394576 KiB held, 56984 for separation, 18928 for rare types
Page 40: checksum 1ef368a2ed10dd52, 394972 KiB held, 57228 for separation, 18860 for rare types
