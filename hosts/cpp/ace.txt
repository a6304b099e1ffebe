# A simulated ace, at 60 frames a second with 2 cm of noise. It's served at 101 km/h.
# A spare ball is held beside the court, one position is a stray, and the ball is hidden at the net.
0  -10.499 0.509 1.491
16667  -10.473 0.519 1.640
33333  -10.429 0.482 1.761
50000  -10.455 0.484 1.881
66667  -10.416 0.508 2.017
83333  -10.356 0.517 2.093
100000  -10.378 0.488 2.230
116667  -10.336 0.496 2.313
133333  -10.337 0.494 2.438
150000  -10.342 0.487 2.567
166667  -10.313 0.501 2.706
183333  -10.301 0.484 2.764
200000  -10.244 0.486 2.894
216667  -10.273 0.479 2.958
233333  -10.246 0.488 3.058
250000  -10.195 0.502 3.131
266667  -10.164 0.508 3.216
283333  -10.148 0.482 3.306
300000  -10.140 0.500 3.369
316667  -10.128 0.489 3.444
333333  -10.136 0.526 3.518
350000  -10.074 0.508 3.593
366667  -10.066 0.505 3.668
383333  -10.088 0.501 3.747
400000  -10.032 0.520 3.819
416667  -10.015 0.539 3.817
433333  -10.010 0.450 3.919
450000  -9.985 0.534 3.948
466667  -10.009 0.526 3.978
483333  -9.976 0.496 4.064
500000  -9.943 0.504 4.058
516667  -9.880 0.499 4.139
533333  -9.884 0.503 4.179
550000  -9.897 0.498 4.219
566667  -9.839 0.498 4.245
583333  -9.835 0.511 4.278
600000  -9.829 0.490 4.323
616667  -9.800 0.500 4.395
633333  -9.770 0.517 4.350
650000  -9.790 0.523 4.365
666667  -9.751 0.521 4.403
683333  -9.729 0.500 4.438
700000  -9.705 0.479 4.422
716667  -9.695 0.501 4.429
733333  -9.676 0.540 4.424
750000  -9.657 0.523 4.412
766667  -9.624 0.499 4.447
783333  -9.644 0.508 4.388
800000  -9.618 0.500 4.425
816667  -9.551 0.537 4.380
833333  -9.588 0.525 4.404
850000  -9.583 0.510 4.359
866667  -9.555 0.475 4.360
883333  -9.475 0.508 4.344
900000  -9.452 0.491 4.321
916667  -9.489 0.508 4.294
933333  -9.437 0.494 4.284
950000  -9.444 0.483 4.223
966667  -9.432 0.454 4.210
983333  -9.412 0.503 4.173
1000000  -9.389 0.493 4.150
1016667  -9.411 0.518 4.079
1033333  -9.351 0.491 4.045
1050000  -9.359 0.527 3.986
1066667  -9.350 0.504 3.964
1083333  -9.307 0.481 3.895
1100000  -9.273 0.479 3.866
1116667  -9.259 0.503 3.773
1133333  -9.218 0.503 3.742
1150000  -9.246 0.481 3.671
1166667  -9.217 0.483 3.615
1183333  -9.181 0.509 3.544  0.521 -5.982 1.018
1200000  -9.203 0.464 3.492  0.501 -6.007 1.010
1216667  -9.179 0.488 3.441  0.468 -5.983 1.020
1233333  -9.117 0.505 3.340  0.482 -5.999 0.958
1250000  -9.147 0.499 3.251  0.490 -5.977 0.968
1266667  -8.990 0.499 3.205  0.501 -5.961 0.979
1283333  -8.505 0.560 3.224  0.488 -6.025 0.983
1300000  -8.038 0.513 3.253  0.486 -5.962 1.006
1316667  -7.660 0.570 3.261  0.503 -6.019 0.994
1333333  -7.203 0.613 3.271  0.505 -6.012 1.016
1350000  -6.773 0.610 3.260  0.494 -6.006 0.962
1366667  -6.309 0.662 3.294  0.492 -5.985 1.004
1383333  -5.917 1.507 3.751  0.511 -6.034 1.011
1400000  -5.508 0.674 3.241  0.458 -6.021 1.003
1416667  -5.150 0.737 3.258  0.485 -6.030 0.972
1433333  -4.722 0.722 3.264  0.478 -5.985 1.025
1450000  -4.321 0.753 3.211  0.487 -5.975 1.043
1466667  -3.914 0.763 3.183  0.507 -6.015 0.997
1483333  -3.527 0.810 3.164  0.490 -6.026 0.968
1500000  -3.113 0.812 3.099  0.549 -5.978 1.045
1516667  -2.781 0.826 3.059  0.513 -5.992 1.008
1533333  -2.364 0.887 3.006  0.509 -5.988 0.985
1550000  -2.000 0.897 3.012  0.489 -6.023 1.015
1566667  -1.692 0.887 2.931  0.504 -5.997 0.996
1583333  0.509 -5.942 1.024
1600000  0.490 -5.959 0.990
1616667  0.469 -6.028 0.959
1633333  0.523 -6.022 0.971
1650000  0.489 -6.004 0.975
1666667  0.488 -6.000 1.013
1683333  0.481 -5.989 1.005
1700000  0.511 -6.011 0.977
1716667  0.519 -5.988 0.986
1733333  0.484 -5.986 1.040
1750000  1.959 1.145 2.178  0.507 -5.990 1.022
1766667  2.227 1.114 2.109  0.468 -5.995 1.015
1783333  2.594 1.159 1.992  0.541 -6.022 0.972
1800000  2.885 1.157 1.875  0.522 -5.983 1.015
1816667  3.144 1.134 1.767  0.496 -6.003 0.990
1833333  3.432 1.194 1.679  0.485 -5.960 0.987
1850000  3.718 1.213 1.563  0.532 -6.026 0.983
1866667  3.989 1.188 1.479  0.519 -6.001 1.028
1883333  4.310 1.197 1.386  0.488 -6.009 1.002
1900000  4.579 1.246 1.232  0.497 -6.009 1.037
1916667  4.840 1.252 1.161  0.516 -6.023 0.997
1933333  5.112 1.267 1.040  0.489 -5.998 0.973
1950000  5.414 1.282 0.889  0.494 -5.981 0.996
1966667  5.642 1.251 0.833  0.501 -6.040 0.991
1983333  5.934 1.319 0.651  0.489 -5.995 1.042
2000000  6.167 1.340 0.548
2016667  6.417 1.319 0.399
2033333  6.639 1.342 0.320
2050000  6.913 1.391 0.176
2066667  7.112 1.368 0.200
2083333  7.289 1.411 0.295
2100000  7.453 1.399 0.337
2116667  7.589 1.448 0.390
2133333  7.695 1.401 0.489
2150000  7.873 1.438 0.576
2166667  8.037 1.428 0.675
2183333  8.229 1.470 0.698
2200000  8.364 1.420 0.734
2216667  8.523 1.469 0.847
2233333  8.667 1.492 0.899
2250000  8.791 1.479 0.967
2266667  8.937 1.447 1.053
2283333  9.064 1.470 1.065
2300000  9.224 1.500 1.149
2316667  9.398 1.488 1.152
2333333  9.512 1.530 1.169
