5:c034 16:b14b 11:d98a 9:f074 6:20b5 11:0eaa 4:1029 11:7374 6:9ecc 1:de3f
7:45d2 8:59bb 13:93ee 8:32cd 16:892e 11:10c4 9:62d6 13:5d50 9:45ee 5:3dae
14:bd8d 5:4729 4:45fd 4:b0d5 11:ef15 8:1afd 5:9778 17:3d4c 8:711f 10:1750
13:5152 15:8aa7 9:ccc0 2:f096 8:d2d1 13:6b3c 10:9347 6:a6ac 3:6a38 4:2f4d
5:86d4 6:db62 4:68ea 17:589d 7:7b5d 5:adc9 8:40f2 8:f5cc 6:80b3 10:1de7
6:0181 6:da63 15:7395 7:43cf 9:0c77 17:a850 11:98a8 9:3f8a 9:82dc 8:14ac
5:8250 9:dc64 3:0602 5:3ad9 7:e7e8 8:1b26 11:0c37 10:c208 15:8048 10:30cf
9:1c70 6:6100 15:6c21 8:c7ab 8:cdb1 18:e82f 8:9859 8:4f0a 10:7728 7:687f
14:14f4 16:e1e9 7:8248 5:cfca 20:f62a 2:e8e9 4:7035 11:7e95 5:a65b 6:26c8
6:1416 7:ca61 10:6977 18:c6e4 12:41f3 7:cdde 8:5118 5:0d6d 12:06f2 7:7526
4:b07a 7:a59f 5:f53b 7:b4bc 20:d4a7 5:2c8a 8:1dc6 15:ed54 18:602b 16:465c
10:7823 5:8f5d 11:18c4 15:db96 13:a152 6:a454 13:c67f 13:27e7 2:3c89 12:d3f4
7:aced 4:6102 6:fa6a 14:0d3b 13:6c1f 12:89e0 5:808a 4:e6a5 14:9145 12:9829
8:5023 8:22fd 5:051a 5:eef6 6:e982 8:f705 18:97aa 5:4ab0 10:5baf 5:c184
9:e061 12:5961 7:7772 8:884e 12:a363 6:9964 6:3b6f 10:c828 6:2512 6:76be
6:3841 6:abeb 14:13da 16:bf16 5:8a85 18:92a0 8:f500 8:21b4 8:be11 20:a5af
10:b669 4:e235 8:f385 5:b8f1 5:405e 7:a733 8:844f 16:1230 8:d9fd 11:0428
13:c5d6 16:2cb3 6:9515 12:2cf8 7:d4c1 6:6a09 10:a775 9:e73f 6:bdab 6:bda5
12:ad1c 9:f154 6:4fd7 4:d493 9:d4fb 3:2fdb 7:f146 12:0809 7:f6f6 10:8f32
11:385b 12:1cdd 14:20ce 4:f05a 13:5896 15:c8c3 5:28fb 6:c05e 6:05cb 4:0460
6:01ab 15:5343 13:5068 9:9e52 7:04f6 7:4756 6:2e4e 2:6d37 7:ce55 6:b33e
10:4a97 9:3891 7:c3ce 11:3724 5:959b 12:a0e2 2:e298 7:7f2c 9:c0d2 13:ecab
16:9039 8:95eb 7:04f6 10:44b9 10:8a05 6:38a2 11:a606 12:f0c0 10:8945 10:5da8
9:46eb 6:9197 15:2747 8:02d0 4:4c5a 9:b539 11:85e1 5:e933 5:bae7 6:1e72
10:0afe 17:fffb 8:42d2 8:f840 6:5ef8 17:d4d5 7:19de 4:acbc 11:6d18 11:0d6c
10:de05 5:d3d5 10:a287 7:52a2 14:db71 7:bfcc 9:e328 2:7e74 7:5cae 14:7161
7:2681 11:6831 6:d1a6 7:ffca 11:d937 6:73d5 5:4265 8:a519 11:17c5 6:9462
6:f328 17:dc6c 9:f979 23:a7a3 10:da12 6:0d33 8:41d9 6:ce50 9:2beb 7:1577
8:7ba3 11:2100 3:4d31 7:33d5 7:2dc0 4:367e 4:1426 10:b1df 9:671c 9:1430
7:cbfb 4:a703 7:5005 5:b3c1 14:0fd0 12:8259 10:bae5 6:d4e5 7:8460 14:ede3
9:807c 6:bd5b 15:540c 7:bcf4 5:d349 2:f641 16:5327 10:9d7a 10:4864 5:8cb7
1:c3b9 9:bc7a 11:4e9b 4:5c5b 9:a268 10:89cb 12:f1ed 10:b871 10:4d45 15:57ce
5:bed0 12:def7 5:e96d 4:e110 13:13e8 4:dd47 14:bde1 8:f9b6 4:9e0a 5:8ff5
9:8f19 8:59ee 13:7347 9:789a 7:433b 13:2aea 7:25ec 9:73e7 3:8ed7 7:5ac3
4:5eda 12:d8e6 16:5cd6 9:90a5 5:0a75 10:30f0 10:883a 8:8d94 12:4b20 7:8060
5:5096 9:b795 12:7212 7:9dbc 14:b019 14:2016 3:0155 3:e29f 12:fc5f 17:4ef2
12:d86a 5:9abc 4:3e34 14:70d4 4:cf45 6:be5a 12:92b7 9:c279 14:0277 10:62ed
9:b521 9:8b6d 12:d48d 9:7cf1 5:db34 5:3fb6 9:a53d 10:90c5 3:7b9e 5:a2f2
12:9492 3:6194 3:596a 8:222c 10:3af8 5:869c 4:d729 5:a61e 8:08df 7:32a4
7:9cce 2:fa4c 7:b24c 4:fa32 6:bae2 8:5fe7 8:8fc1 7:94c6 8:789f 5:228d
7:095a 5:ce37 7:db23 2:a42c 9:2660 18:e920 6:78e7 13:4dba 16:d461 7:6e78
7:b3f1 8:0b9e 6:b7e5 5:853d 6:064d 11:997d 15:5b22 9:6462 13:410e 13:db01
11:018a 12:b381 8:0181 7:fff0 7:6e0d 5:ff8b 3:3077 8:3446 9:0d82 6:672c
7:ac5c 6:cc01 4:0fdf 11:e319 2:5e22 14:bafe 4:baef 4:f271 12:bf88 9:aee5
9:df16 16:3514 4:f2f4 7:6fa4 8:5571 9:88a4 3:00a4 4:2823 10:fcd8 8:ef74
9:9368 6:26b8 4:f163 15:1ff8 7:b00a 4:3806 14:a9ef 9:9741 8:a050 9:287f
6:435d 4:8b53 8:e9b0 8:dda2 9:2e3f 10:3f2f 8:b282 22:8cc1 8:c393 16:2fa4
9:54b7 3:e9ca 6:5b71 12:7920 4:64b6 10:3a03 13:379e 9:5c31 10:d036 9:062a
9:056e 17:d1ad 10:8b6f 13:6ed6 11:8578 8:6738 7:5372 15:2c87 11:ed8f 10:a44d
18:71b8 4:8fa8 5:f725 8:d634 3:ccd3 6:b7d2 9:d87c 6:c374 5:155c 11:d4c5
7:b4ce 5:0c1b 9:4ad3 16:4e97 9:a5e4 4:25a0 4:8302 3:37ee 8:483d 8:1791
15:1811 11:9402 10:c509 12:27d0 9:067f 10:1b37 15:8f48 4:3fe7 6:c5aa 8:9ed0
9:f75b 9:31a8 3:be3b 6:833a 9:7075 10:f435 10:7fe3 6:406f 10:776f 5:550f
11:a0a7 3:76a3 8:58da 9:e4a4 4:958e 9:accd 6:27b1 7:5ca8 7:934d 4:e16a
11:1279 5:7623 12:7924 8:af9f 6:7242 6:ea93 7:1cc9 4:91d6 9:efe5 3:45ff
6:7b25 6:25ee 8:02a6 3:0af4 6:830c 10:e035 2:b342 9:5eea 7:3a52 5:1a6e
10:ee3e 6:06d1 12:9597 6:8b03 8:f78a 7:c781 14:eccb 15:5c64 6:9851 9:1bbb
9:81f4 5:e2d2 8:f47d 8:5151 7:2145 10:3324 8:b48c 11:e48c 8:7e3d 8:7724
8:cce8 8:0d80 13:886e 18:a531 4:8a4c 8:27d1 17:d1ae 11:2de7 15:d609 2:d3be
17:38fe 11:5cc7 8:9554 6:b945 6:4a5f 8:230c 9:c1d9 14:2236 8:5dad 11:2d8b
13:a64c 9:09d2 6:dc3b 5:2615 10:923a 13:87b9 6:3dd2 6:23d2 14:ab4f 8:de70
9:102b 6:cb82 8:eb44 13:cc54 9:d398 13:a709 9:71f8 14:c54f 9:82d2 8:b895
9:1fed 7:4ff4 12:36db 15:3d0c 7:9da1 3:3fad 7:e4cd 12:a9fd 12:5e53 7:f2f1
6:a652 13:4eff 7:0455 4:0114 12:e19a 9:ae9c 13:a523 17:336c 4:056f 8:76f5
11:a852 3:46dc 13:24d5 4:05f6 8:23d0 12:6cda 4:58f3 13:9db6 15:aeef 6:2d05
5:6275 12:3a04 8:e030 11:4408 6:e0ea 7:b391 9:10c5 8:3985 7:7f15 7:58f3
12:cbb7 3:a3cc 9:8e6d 12:df45 8:97d7 17:1995 4:4de0 11:7877 4:8874 6:4bbe
11:6c4b 7:0993 11:80b6 7:0876 10:331d 8:f6df 2:bdc5 13:f35a 10:817e 5:29af
16:65df 2:b5e9 13:5250 8:5da5 11:6808 13:9fc8 10:f74d 11:e577 8:8207 14:9e7f
10:126d 10:0b18 14:b753 4:61fa 4:e791 13:1cb2 5:93d9 10:f5cf 4:5be1 4:5805
8:4eb0 2:daac 12:5419 4:1cce 8:246d 11:64c6 7:038a 10:11f0 5:29f9 11:780f
7:3907 8:4139 6:d35c 7:9351 5:4281 8:bef4 9:98fa 7:0afe 13:d61b 6:e094
12:8a8a 11:2143 19:32b6 4:6c77 11:bcae 6:60bc 8:f839 6:c8d9 5:c7ea 12:4102
6:9edb 4:16e7 6:d525 5:590d 8:8951 4:5847 7:d383 7:e496 16:9e29 8:94cc
6:521e 10:76ed 7:9ad3 6:bb2d 8:6cb3 7:1253 11:e2ea 8:45d2 6:1058 18:9c5a
7:ab3f 11:b680 8:ea27 5:1310 10:5163 11:9788 15:5c23 17:d00f 12:7726 12:1e20
12:394e 12:8542 12:3fe9 10:c7ed 9:f3dd 6:9856 5:841b 9:0758 7:ea01 6:7a5b
6:30ce 6:4933 8:3849 4:5504 10:0949 11:e5eb 8:3cc0 8:2341 4:ec60 4:a752
9:ce98 8:efea 4:f4b5 3:e43e 6:212b 8:f9df 6:d348 4:cac7 9:ec90 7:9fc7
2:9011 11:fceb 11:d362 9:01f0 8:9fa1 5:387e 14:9dfa 5:7c16 6:a340 11:dc6a
10:e9f0 13:7e4c 8:6b6b 14:a9f6 4:c415 15:56ef 5:f8e0 16:3b35 10:1e82 5:6feb
9:b613 7:8ec4 4:2115 6:7de6 3:ef84 11:d5e4 4:1547 6:a4d0 1:e4e8 8:8912
3:480b 14:c869 14:4a90 8:5585 12:044d 5:0a81 5:7d14 4:d21e 3:3957 9:fc01
18:d248 12:0cbc 11:56e5 7:93ec 10:89c6 10:9774 16:330b 4:fc90 15:acef 12:92dd
15:7f00 9:53f1 5:3e1f 6:114f 8:acac 13:2093 7:c5b5 11:3a79 12:f077 7:3e68
9:c06c 12:2dcd 10:17e9 12:9024 10:f646 13:ceec 8:b643 5:ed0c 13:e12b 10:f1ff
4:d705 8:6ae5 3:5941 10:c84e 14:1bed 8:6059 17:94cf 3:1425 11:d922 7:5c89
13:b983 14:a06f 3:a007 6:db87 5:3fb7 8:d728 14:ef12 5:fc5e 14:4788 12:01bd
10:6f16 7:1f60 9:90d7 5:636c 6:bccd 12:0be4 10:7eed 8:9590 7:22a6 21:8ee2
6:3ad6 18:f053 9:3b8a 4:0771 7:d438 14:6fd2 5:a090 6:3c97 7:6e28 6:b945
4:e37e 6:7682 10:aa4a 9:aa92 6:021e 12:73a6 19:6c3a 12:eb03 14:e666 13:8ebf
17:a371 9:e1d2 7:0436 8:6a12 8:5e53 7:2cfa 4:665f 5:6d85 7:3bfe 6:90a9
9:8d6c 5:0fff 5:3b11 10:a73e 8:84ca 5:bc77 8:3f04 11:012a 8:daec 8:5d84
6:e9a7 6:38ba 7:e9fd 10:35c5 14:23fb 9:78b8 5:990d 15:43ed 10:2f3f 10:d0cf
14:3176 13:61e2 10:a196 10:cc75 12:3d05 9:2533 14:24e8 3:33cf 12:5338 7:a2db
12:a50a 14:af3e 8:d40c 7:aa8c 6:515c 12:3091 4:23d4 12:951f 17:8258 3:5335
15:3d32 10:6129 11:51bb 14:5caa 4:b76a 6:7008 12:3ed7 7:9941 6:d9cc 7:bc98
4:a4d7 8:0212 10:bea7 9:e717 7:8566 8:76cf 7:59bc 15:5cc2 4:512e 15:1f85
3:ad3c 9:6c85 10:bbbb 11:ee15 4:af93 9:1429 2:f2d2 5:aa8a 16:ef3f 17:2623
5:3d8c 14:b997 5:6393 12:3609 6:5c0d 8:addf 9:cacc 4:c2be 4:c508 7:b219
