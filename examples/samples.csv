time_s,speed_mps,force_n,drag_n,moving,position
0.0,50,1504.02,501.09,1,baseline
0.1,50,1503.77,501.07,1,baseline
0.2,50,1504.46,501.08,1,baseline
0.3,50,1504.78,500.82,1,baseline
0.4,50,1504.03,500.86,1,baseline
0.5,50,1503.61,500.96,1,baseline
0.6,50,1504.11,501.08,1,baseline
0.7,50,1504.25,501.45,1,baseline
0.8,50,1504.43,500.68,1,baseline
0.9,50,1504.10,500.88,1,baseline
1.0,50,1503.74,501.26,0,baseline
1.1,50,1503.00,500.39,0,baseline
1.2,50,1502.58,500.55,0,baseline
1.3,50,1501.30,500.29,0,baseline
1.4,50,1501.16,500.36,0,baseline
1.5,50,1500.93,500.30,0,baseline
1.6,50,1501.81,500.06,0,baseline
1.7,50,1500.29,500.12,0,baseline
1.8,50,1501.09,499.99,0,baseline
1.9,50,1501.14,499.84,0,baseline
2.0,50,1499.81,500.07,0,baseline
2.1,50,1499.82,499.94,0,baseline
2.2,50,1500.42,500.19,0,baseline
2.3,50,1500.21,499.98,0,baseline
2.4,50,1500.79,500.11,0,baseline
2.5,50,1499.98,500.27,0,baseline
2.6,50,1499.62,500.05,0,baseline
2.7,50,1500.39,500.01,0,baseline
2.8,50,1499.76,500.08,0,baseline
2.9,50,1499.76,499.89,0,baseline
3.0,50,1499.52,500.27,0,baseline
3.1,50,1499.75,500.24,0,baseline
3.2,50,1500.21,499.95,0,baseline
3.3,50,1500.35,500.06,0,baseline
3.4,50,1500.08,499.73,0,baseline
3.5,50,1500.04,500.18,0,baseline
3.6,50,1500.25,500.20,0,baseline
3.7,50,1500.75,500.08,0,baseline
3.8,50,1500.99,499.70,0,baseline
3.9,50,1499.88,499.50,0,baseline
4.0,50,1500.41,500.02,0,baseline
4.1,50,1500.85,499.93,0,baseline
4.2,50,1498.99,500.26,0,baseline
4.3,50,1499.33,499.75,0,baseline
4.4,50,1499.91,500.13,0,baseline
4.5,50,1499.75,500.04,0,baseline
4.6,50,1499.06,500.35,0,baseline
4.7,50,1499.97,500.02,0,baseline
4.8,50,1500.29,500.03,0,baseline
4.9,50,1500.10,499.81,0,baseline
5.0,50,1499.94,500.09,0,baseline
5.1,50,1500.52,499.98,0,baseline
5.2,50,1500.05,500.07,0,baseline
5.3,50,1500.29,500.04,0,baseline
5.4,50,1499.87,499.90,0,baseline
5.5,50,1500.56,500.06,0,baseline
5.6,50,1500.01,500.70,0,baseline
5.7,50,1500.44,500.17,0,baseline
5.8,50,1500.08,499.80,0,baseline
5.9,50,1500.57,499.98,0,baseline
6.0,50,1500.03,500.21,0,baseline
6.1,50,1500.51,500.05,0,baseline
6.2,50,1500.01,500.42,0,baseline
6.3,50,1500.29,499.79,0,baseline
6.4,50,1500.38,500.03,0,baseline
6.5,50,1500.02,500.14,0,baseline
6.6,50,1500.12,500.40,0,baseline
6.7,50,1500.10,500.05,0,baseline
6.8,50,1500.58,499.89,0,baseline
6.9,50,1500.51,499.99,0,baseline
7.0,50,1500.59,499.83,0,baseline
7.1,50,1500.21,499.68,0,baseline
7.2,50,1499.78,500.00,0,baseline
7.3,50,1500.25,500.39,0,baseline
7.4,50,1500.92,499.73,0,baseline
7.5,50,1499.62,500.25,0,baseline
7.6,50,1500.22,499.73,0,baseline
7.7,50,1500.24,499.77,0,baseline
7.8,50,1499.57,499.75,0,baseline
7.9,50,1499.87,500.45,0,baseline
8.0,50,1500.19,499.98,0,baseline
8.1,50,1501.26,499.91,0,baseline
8.2,50,1499.93,499.95,0,baseline
8.3,50,1500.21,499.94,0,baseline
8.4,50,1500.73,499.94,0,baseline
8.5,50,1500.28,500.04,0,baseline
8.6,50,1499.57,499.81,0,baseline
8.7,50,1499.97,499.54,0,baseline
8.8,50,1500.01,500.02,0,baseline
8.9,50,1500.07,499.98,0,baseline
9.0,50,1500.18,499.93,0,baseline
9.1,50,1500.32,499.67,0,baseline
9.2,50,1500.46,499.82,0,baseline
9.3,50,1500.24,499.91,0,baseline
9.4,50,1499.79,499.84,0,baseline
9.5,50,1500.67,499.78,0,baseline
9.6,50,1499.40,500.04,0,baseline
9.7,50,1500.13,500.01,0,baseline
9.8,50,1499.52,499.87,0,baseline
9.9,50,1500.45,499.79,0,baseline
10.0,50,1500.31,500.15,0,baseline
10.1,50,1500.07,499.76,0,baseline
10.2,50,1500.95,500.03,0,baseline
10.3,50,1500.10,499.93,0,baseline
10.4,50,1499.53,499.95,0,baseline
10.5,50,1500.10,499.83,0,baseline
10.6,50,1500.06,500.23,0,baseline
10.7,50,1500.22,499.98,0,baseline
10.8,50,1500.52,500.18,0,baseline
10.9,50,1500.45,499.84,0,baseline
11.0,50,1499.10,500.16,0,baseline
11.1,50,1500.03,499.93,0,baseline
11.2,50,1500.24,499.91,0,baseline
11.3,50,1499.69,500.36,0,baseline
11.4,50,1499.21,500.17,0,baseline
11.5,50,1500.51,500.35,0,baseline
11.6,50,1500.13,500.10,0,baseline
11.7,50,1499.55,500.01,0,baseline
11.8,50,1498.95,499.89,0,baseline
11.9,50,1499.99,499.98,0,baseline
12.0,50,1499.76,500.23,0,baseline
12.1,50,1499.21,500.03,0,baseline
12.2,50,1499.80,500.01,0,baseline
12.3,50,1500.03,500.39,0,baseline
12.4,50,1499.47,500.27,0,baseline
12.5,50,1500.70,499.97,0,baseline
12.6,50,1499.70,499.75,0,baseline
12.7,50,1499.57,500.41,0,baseline
12.8,50,1498.92,500.09,0,baseline
12.9,50,1499.66,500.38,0,baseline
13.0,50,1500.16,499.73,0,baseline
13.1,50,1499.74,500.04,0,baseline
13.2,50,1500.06,499.81,0,baseline
13.3,50,1499.86,499.91,0,baseline
13.4,50,1500.24,500.06,0,baseline
13.5,50,1500.11,499.88,0,baseline
13.6,50,1500.39,499.89,0,baseline
13.7,50,1499.59,499.91,0,baseline
13.8,50,1499.84,499.94,0,baseline
13.9,50,1499.04,500.27,0,baseline
14.0,50,1500.31,500.26,0,baseline
14.1,50,1499.80,500.15,0,baseline
14.2,50,1500.10,500.01,0,baseline
14.3,50,1500.89,499.88,0,baseline
14.4,50,1500.29,499.66,0,baseline
14.5,50,1500.28,499.97,0,baseline
14.6,50,1499.50,499.88,0,baseline
14.7,50,1498.95,499.79,0,baseline
14.8,50,1500.08,499.48,0,baseline
14.9,50,1500.54,500.19,0,baseline
15.0,50,1499.63,499.70,0,baseline
15.1,50,1499.30,499.75,0,baseline
15.2,50,1499.63,500.43,0,baseline
15.3,50,1499.44,500.15,0,baseline
15.4,50,1500.62,499.81,0,baseline
15.5,50,1499.87,500.13,0,baseline
15.6,50,1499.67,500.25,0,baseline
15.7,50,1501.07,499.99,0,baseline
15.8,50,1499.59,500.12,0,baseline
15.9,50,1500.17,499.85,0,baseline
16.0,50,1499.93,500.02,0,baseline
16.1,50,1500.25,500.23,0,baseline
16.2,50,1499.76,499.74,0,baseline
16.3,50,1499.19,500.37,0,baseline
16.4,50,1499.79,499.92,0,baseline
16.5,50,1501.23,500.22,0,baseline
16.6,50,1501.12,499.97,0,baseline
16.7,50,1499.66,499.89,0,baseline
16.8,50,1500.32,500.08,0,baseline
16.9,50,1500.20,500.45,0,baseline
17.0,50,1500.68,499.78,0,baseline
17.1,50,1500.22,500.12,0,baseline
17.2,50,1499.63,500.46,0,baseline
17.3,50,1500.46,500.30,0,baseline
17.4,50,1499.73,499.77,0,baseline
17.5,50,1500.38,499.96,0,baseline
17.6,50,1499.71,499.98,0,baseline
17.7,50,1500.10,500.03,0,baseline
17.8,50,1499.90,500.09,0,baseline
17.9,50,1501.45,500.24,0,baseline
18.0,50,1510.04,502.41,1,flap
18.1,50,1510.06,501.69,1,flap
18.2,50,1509.61,501.59,1,flap
18.3,50,1510.88,501.78,1,flap
18.4,50,1509.58,501.89,1,flap
18.5,50,1510.20,501.75,1,flap
18.6,50,1510.01,502.00,1,flap
18.7,50,1510.62,501.81,1,flap
18.8,50,1510.58,502.05,1,flap
18.9,50,1510.57,501.89,1,flap
19.0,50,1509.71,502.19,0,flap
19.1,50,1509.70,501.64,0,flap
19.2,50,1508.33,501.74,0,flap
19.3,50,1509.20,501.54,0,flap
19.4,50,1509.03,501.43,0,flap
19.5,50,1507.61,501.38,0,flap
19.6,50,1507.73,500.92,0,flap
19.7,50,1507.07,501.43,0,flap
19.8,50,1506.05,501.18,0,flap
19.9,50,1507.09,501.45,0,flap
20.0,50,1507.41,501.08,0,flap
20.1,50,1507.59,500.84,0,flap
20.2,50,1505.79,501.32,0,flap
20.3,50,1506.79,500.81,0,flap
20.4,50,1506.96,501.20,0,flap
20.5,50,1506.76,500.93,0,flap
20.6,50,1505.73,500.68,0,flap
20.7,50,1506.25,500.98,0,flap
20.8,50,1506.08,500.90,0,flap
20.9,50,1506.80,500.78,0,flap
21.0,50,1505.95,501.40,0,flap
21.1,50,1506.00,500.88,0,flap
21.2,50,1506.85,500.64,0,flap
21.3,50,1507.12,500.75,0,flap
21.4,50,1505.89,500.74,0,flap
21.5,50,1505.82,500.85,0,flap
21.6,50,1506.77,500.99,0,flap
21.7,50,1506.99,501.16,0,flap
21.8,50,1505.68,501.00,0,flap
21.9,50,1505.99,500.91,0,flap
22.0,50,1506.36,501.07,0,flap
22.1,50,1506.52,500.57,0,flap
22.2,50,1506.22,500.91,0,flap
22.3,50,1507.23,500.95,0,flap
22.4,50,1506.28,501.00,0,flap
22.5,50,1506.69,500.77,0,flap
22.6,50,1506.23,500.97,0,flap
22.7,50,1506.29,500.95,0,flap
22.8,50,1506.02,501.02,0,flap
22.9,50,1505.63,501.32,0,flap
23.0,50,1506.29,500.63,0,flap
23.1,50,1506.15,501.19,0,flap
23.2,50,1506.20,500.97,0,flap
23.3,50,1505.14,501.28,0,flap
23.4,50,1506.33,500.60,0,flap
23.5,50,1506.07,501.29,0,flap
23.6,50,1506.49,500.70,0,flap
23.7,50,1506.01,501.05,0,flap
23.8,50,1507.34,501.05,0,flap
23.9,50,1506.67,500.93,0,flap
24.0,50,1506.32,500.80,0,flap
24.1,50,1505.63,500.72,0,flap
24.2,50,1506.00,501.25,0,flap
24.3,50,1506.28,501.24,0,flap
24.4,50,1506.68,501.03,0,flap
24.5,50,1506.04,501.43,0,flap
24.6,50,1506.87,501.25,0,flap
24.7,50,1507.55,501.30,0,flap
24.8,50,1506.41,501.08,0,flap
24.9,50,1506.58,501.45,0,flap
25.0,50,1505.79,500.63,0,flap
25.1,50,1506.05,501.00,0,flap
25.2,50,1506.00,501.19,0,flap
25.3,50,1506.60,500.99,0,flap
25.4,50,1506.34,501.38,0,flap
25.5,50,1507.31,501.35,0,flap
25.6,50,1506.11,501.25,0,flap
25.7,50,1505.72,500.63,0,flap
25.8,50,1507.16,501.18,0,flap
25.9,50,1506.64,501.29,0,flap
26.0,50,1507.14,501.06,0,flap
26.1,50,1506.44,501.12,0,flap
26.2,50,1506.73,501.04,0,flap
26.3,50,1505.63,501.50,0,flap
26.4,50,1505.93,500.88,0,flap
26.5,50,1506.61,500.99,0,flap
26.6,50,1506.57,501.49,0,flap
26.7,50,1507.02,500.91,0,flap
26.8,50,1506.47,500.99,0,flap
26.9,50,1506.94,500.82,0,flap
27.0,50,1505.83,500.66,0,flap
27.1,50,1506.56,501.08,0,flap
27.2,50,1506.67,501.17,0,flap
27.3,50,1505.70,500.93,0,flap
27.4,50,1505.77,501.25,0,flap
27.5,50,1506.74,500.71,0,flap
27.6,50,1506.58,501.03,0,flap
27.7,50,1506.37,501.14,0,flap
27.8,50,1506.01,500.94,0,flap
27.9,50,1505.97,500.87,0,flap
28.0,50,1505.79,501.24,0,flap
28.1,50,1506.61,500.96,0,flap
28.2,50,1505.48,501.46,0,flap
28.3,50,1506.33,501.05,0,flap
28.4,50,1506.64,501.35,0,flap
28.5,50,1506.16,500.53,0,flap
28.6,50,1506.15,501.00,0,flap
28.7,50,1506.02,501.30,0,flap
28.8,50,1506.09,501.07,0,flap
28.9,50,1505.90,501.16,0,flap
29.0,50,1505.96,501.17,0,flap
29.1,50,1506.38,501.04,0,flap
29.2,50,1506.47,500.68,0,flap
29.3,50,1506.08,501.05,0,flap
29.4,50,1506.12,501.25,0,flap
29.5,50,1506.75,500.86,0,flap
29.6,50,1506.90,500.96,0,flap
29.7,50,1506.59,501.25,0,flap
29.8,50,1505.75,500.84,0,flap
29.9,50,1506.28,500.96,0,flap
30.0,50,1505.47,501.14,0,flap
30.1,50,1506.40,501.05,0,flap
30.2,50,1506.47,501.15,0,flap
30.3,50,1505.90,501.07,0,flap
30.4,50,1506.10,500.91,0,flap
30.5,50,1505.88,501.25,0,flap
30.6,50,1505.09,500.86,0,flap
30.7,50,1506.66,500.94,0,flap
30.8,50,1505.98,501.21,0,flap
30.9,50,1505.84,500.95,0,flap
31.0,50,1506.52,500.90,0,flap
31.1,50,1506.05,501.02,0,flap
31.2,50,1506.80,500.82,0,flap
31.3,50,1506.58,500.99,0,flap
31.4,50,1506.14,500.74,0,flap
31.5,50,1507.18,501.12,0,flap
31.6,50,1506.44,500.94,0,flap
31.7,50,1507.12,500.87,0,flap
31.8,50,1505.80,500.85,0,flap
31.9,50,1506.29,501.07,0,flap
32.0,50,1505.31,501.06,0,flap
32.1,50,1506.44,501.22,0,flap
32.2,50,1506.14,501.30,0,flap
32.3,50,1507.31,500.89,0,flap
32.4,50,1506.18,501.20,0,flap
32.5,50,1506.91,501.00,0,flap
32.6,50,1506.88,500.69,0,flap
32.7,50,1506.78,501.09,0,flap
32.8,50,1506.76,501.10,0,flap
32.9,50,1506.65,500.91,0,flap
33.0,50,1507.01,500.59,0,flap
33.1,50,1506.44,500.88,0,flap
33.2,50,1507.29,500.78,0,flap
33.3,50,1506.37,501.00,0,flap
33.4,50,1506.71,501.00,0,flap
33.5,50,1505.78,500.98,0,flap
33.6,50,1506.90,501.16,0,flap
33.7,50,1505.95,500.75,0,flap
33.8,50,1505.67,500.98,0,flap
33.9,50,1506.23,500.93,0,flap
34.0,50,1506.05,501.04,0,flap
34.1,50,1506.97,501.21,0,flap
34.2,50,1506.10,501.16,0,flap
34.3,50,1506.19,501.26,0,flap
34.4,50,1506.83,501.19,0,flap
34.5,50,1507.43,501.21,0,flap
34.6,50,1506.77,501.29,0,flap
34.7,50,1505.80,500.94,0,flap
34.8,50,1506.14,501.18,0,flap
34.9,50,1506.33,500.76,0,flap
35.0,50,1505.93,500.97,0,flap
35.1,50,1506.08,500.91,0,flap
35.2,50,1505.58,501.03,0,flap
35.3,50,1505.67,500.93,0,flap
35.4,50,1506.00,500.94,0,flap
35.5,50,1507.03,500.92,0,flap
35.6,50,1506.11,500.51,0,flap
35.7,50,1505.87,501.05,0,flap
35.8,50,1506.15,501.16,0,flap
35.9,50,1506.16,501.17,0,flap
36.0,50,1504.75,501.22,1,baseline
36.1,50,1504.47,501.19,1,baseline
36.2,50,1504.38,500.85,1,baseline
36.3,50,1505.18,500.73,1,baseline
36.4,50,1504.15,501.33,1,baseline
36.5,50,1504.70,501.08,1,baseline
36.6,50,1504.73,501.00,1,baseline
36.7,50,1505.60,501.01,1,baseline
36.8,50,1505.33,501.00,1,baseline
36.9,50,1504.27,500.95,1,baseline
37.0,50,1504.64,501.52,0,baseline
37.1,50,1503.42,500.87,0,baseline
37.2,50,1502.27,500.72,0,baseline
37.3,50,1502.43,500.56,0,baseline
37.4,50,1502.13,500.28,0,baseline
37.5,50,1501.79,500.29,0,baseline
37.6,50,1502.03,500.21,0,baseline
37.7,50,1501.24,499.92,0,baseline
37.8,50,1501.59,500.11,0,baseline
37.9,50,1500.58,500.35,0,baseline
38.0,50,1501.40,500.08,0,baseline
38.1,50,1500.89,499.80,0,baseline
38.2,50,1499.63,500.08,0,baseline
38.3,50,1500.02,500.17,0,baseline
38.4,50,1500.55,500.08,0,baseline
38.5,50,1500.43,500.11,0,baseline
38.6,50,1501.08,500.05,0,baseline
38.7,50,1501.04,500.17,0,baseline
38.8,50,1500.58,499.68,0,baseline
38.9,50,1500.96,499.89,0,baseline
39.0,50,1500.12,499.64,0,baseline
39.1,50,1499.74,500.27,0,baseline
39.2,50,1501.52,500.28,0,baseline
39.3,50,1501.64,499.62,0,baseline
39.4,50,1500.99,499.73,0,baseline
39.5,50,1499.88,500.13,0,baseline
39.6,50,1501.08,499.82,0,baseline
39.7,50,1499.79,499.69,0,baseline
39.8,50,1500.51,500.18,0,baseline
39.9,50,1501.60,500.09,0,baseline
40.0,50,1500.09,499.78,0,baseline
40.1,50,1500.63,500.13,0,baseline
40.2,50,1499.59,500.05,0,baseline
40.3,50,1500.28,500.17,0,baseline
40.4,50,1499.76,500.19,0,baseline
40.5,50,1501.31,500.28,0,baseline
40.6,50,1501.37,500.02,0,baseline
40.7,50,1500.65,499.78,0,baseline
40.8,50,1500.58,499.84,0,baseline
40.9,50,1500.90,500.15,0,baseline
41.0,50,1500.52,500.32,0,baseline
41.1,50,1499.92,499.88,0,baseline
41.2,50,1501.45,499.95,0,baseline
41.3,50,1500.94,499.49,0,baseline
41.4,50,1501.34,499.86,0,baseline
41.5,50,1500.26,500.19,0,baseline
41.6,50,1500.63,499.65,0,baseline
41.7,50,1501.27,499.81,0,baseline
41.8,50,1500.41,499.87,0,baseline
41.9,50,1500.37,499.91,0,baseline
42.0,50,1500.41,499.90,0,baseline
42.1,50,1501.84,500.06,0,baseline
42.2,50,1500.89,499.88,0,baseline
42.3,50,1501.49,500.10,0,baseline
42.4,50,1500.64,499.89,0,baseline
42.5,50,1500.99,499.65,0,baseline
42.6,50,1500.24,499.93,0,baseline
42.7,50,1500.77,500.03,0,baseline
42.8,50,1499.85,500.12,0,baseline
42.9,50,1500.37,499.89,0,baseline
43.0,50,1500.65,499.93,0,baseline
43.1,50,1500.37,499.92,0,baseline
43.2,50,1500.93,500.00,0,baseline
43.3,50,1500.70,499.86,0,baseline
43.4,50,1501.17,500.02,0,baseline
43.5,50,1500.22,500.21,0,baseline
43.6,50,1499.91,499.85,0,baseline
43.7,50,1500.99,499.91,0,baseline
43.8,50,1500.43,499.92,0,baseline
43.9,50,1500.60,500.09,0,baseline
44.0,50,1500.89,499.86,0,baseline
44.1,50,1500.35,499.60,0,baseline
44.2,50,1500.35,500.09,0,baseline
44.3,50,1500.61,500.23,0,baseline
44.4,50,1500.46,500.05,0,baseline
44.5,50,1501.02,499.77,0,baseline
44.6,50,1501.27,499.72,0,baseline
44.7,50,1500.46,499.63,0,baseline
44.8,50,1500.45,499.80,0,baseline
44.9,50,1501.07,499.59,0,baseline
45.0,50,1500.82,500.07,0,baseline
45.1,50,1500.87,500.19,0,baseline
45.2,50,1501.00,499.82,0,baseline
45.3,50,1500.89,499.85,0,baseline
45.4,50,1500.25,499.94,0,baseline
45.5,50,1500.35,499.88,0,baseline
45.6,50,1501.10,500.01,0,baseline
45.7,50,1499.65,499.84,0,baseline
45.8,50,1500.34,500.45,0,baseline
45.9,50,1500.71,499.89,0,baseline
46.0,50,1500.81,499.54,0,baseline
46.1,50,1501.35,499.93,0,baseline
46.2,50,1500.12,500.16,0,baseline
46.3,50,1500.20,499.78,0,baseline
46.4,50,1500.99,500.39,0,baseline
46.5,50,1500.41,499.98,0,baseline
46.6,50,1500.53,500.08,0,baseline
46.7,50,1500.38,500.02,0,baseline
46.8,50,1500.20,499.97,0,baseline
46.9,50,1501.00,499.70,0,baseline
47.0,50,1500.95,500.34,0,baseline
47.1,50,1500.26,499.92,0,baseline
47.2,50,1500.65,499.99,0,baseline
47.3,50,1500.06,500.16,0,baseline
47.4,50,1500.90,500.20,0,baseline
47.5,50,1500.94,499.88,0,baseline
47.6,50,1500.52,499.87,0,baseline
47.7,50,1501.87,499.92,0,baseline
47.8,50,1501.03,500.29,0,baseline
47.9,50,1500.54,500.04,0,baseline
48.0,50,1500.80,500.31,0,baseline
48.1,50,1500.00,500.05,0,baseline
48.2,50,1500.81,500.09,0,baseline
48.3,50,1500.20,500.18,0,baseline
48.4,50,1500.83,499.80,0,baseline
48.5,50,1500.08,500.39,0,baseline
48.6,50,1500.29,499.69,0,baseline
48.7,50,1500.80,499.78,0,baseline
48.8,50,1500.58,500.10,0,baseline
48.9,50,1500.14,499.72,0,baseline
49.0,50,1501.52,499.74,0,baseline
49.1,50,1500.02,499.99,0,baseline
49.2,50,1500.81,499.98,0,baseline
49.3,50,1500.16,500.18,0,baseline
49.4,50,1500.05,499.84,0,baseline
49.5,50,1500.92,500.20,0,baseline
49.6,50,1500.82,500.18,0,baseline
49.7,50,1500.79,500.16,0,baseline
49.8,50,1500.25,499.86,0,baseline
49.9,50,1500.88,500.20,0,baseline
50.0,50,1500.40,499.85,0,baseline
50.1,50,1500.53,500.21,0,baseline
50.2,50,1500.55,499.95,0,baseline
50.3,50,1500.52,499.94,0,baseline
50.4,50,1500.85,499.92,0,baseline
50.5,50,1500.66,499.95,0,baseline
50.6,50,1500.22,500.01,0,baseline
50.7,50,1500.74,499.66,0,baseline
50.8,50,1500.71,500.05,0,baseline
50.9,50,1500.54,499.79,0,baseline
51.0,50,1500.28,500.13,0,baseline
51.1,50,1500.16,500.19,0,baseline
51.2,50,1500.40,500.07,0,baseline
51.3,50,1499.13,500.11,0,baseline
51.4,50,1500.68,499.68,0,baseline
51.5,50,1501.09,499.90,0,baseline
51.6,50,1500.02,500.27,0,baseline
51.7,50,1501.28,500.21,0,baseline
51.8,50,1501.02,500.22,0,baseline
51.9,50,1499.74,499.97,0,baseline
52.0,50,1501.29,500.11,0,baseline
52.1,50,1500.67,499.95,0,baseline
52.2,50,1500.44,499.85,0,baseline
52.3,50,1500.55,499.45,0,baseline
52.4,50,1501.11,500.00,0,baseline
52.5,50,1499.19,500.00,0,baseline
52.6,50,1500.71,499.98,0,baseline
52.7,50,1500.93,500.15,0,baseline
52.8,50,1500.89,499.67,0,baseline
52.9,50,1499.54,499.85,0,baseline
53.0,50,1501.04,499.63,0,baseline
53.1,50,1500.34,499.88,0,baseline
53.2,50,1500.52,499.68,0,baseline
53.3,50,1500.88,499.95,0,baseline
53.4,50,1501.05,500.03,0,baseline
53.5,50,1500.58,500.20,0,baseline
53.6,50,1501.24,500.10,0,baseline
53.7,50,1500.25,500.07,0,baseline
53.8,50,1501.12,500.16,0,baseline
53.9,50,1501.41,500.23,0,baseline
