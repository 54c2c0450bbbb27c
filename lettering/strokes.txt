A M0 14 L5 0 L10 14 M1.5 9.5 L8.5 9
B M0 0 L0 14 M0 0 C9 -1 9 6 2 6.5 C11 6 10 15 0 14
C M9 2 C5 -3 0 2 0 7 C0 14 6 16 9.5 12
D M0 0 L0 14 M0 0 C12 0 12 14 0 14
E M8 0 L0 0.3 L0 14 L8 13.7 M0 7 L6 6.7
F M8 0 L0 0.3 L0 14 M0 7 L6 6.7
G M9 2 C5 -3 0 2 0 7 C0 16 10 16 10 8 L5.5 8.2
H M0 0 L0 14 M9 0 L9 14 M0 7.3 L9 6.8
I M2.5 0 L2.5 14 M0 0 L5 0 M0 14 L5 14
J M6.5 0 L6.5 9 C6.5 15 1 15.5 0 11
K M0 0 L0 14 M8 0 L0 8 M2.5 6 L8.5 14
L M0 0 L0 14 L7.5 13.7
M M0 14 L1 0 L6 10 L11 0 L12 14
N M0 14 L0 0 L9 14 L9 0
O M5.5 0 C-2 0 -2 14 5 14 C12.5 14 12.5 0 4.5 0.3
P M0 14 L0 0 C11 -1 11 8.5 0 8
Q M5.5 0 C-2 0 -2 14 5 14 C12.5 14 12.5 0 4.5 0.3 M6 10 L11 15
R M0 14 L0 0 C10 -1 10 7.5 1 7.5 L8.5 14
S M8 1.5 C2 -3 -3 4.5 4 6.7 C12 9.5 6 17.5 0 12.3
T M0 0.3 L10 0 M5 0 L5 14
U M0 0 L0 8 C0 16 9 16 9 8 L9 0
V M0 0 L5 14 L10 0
W M0 0 L3.5 14 L7 4 L10.5 14 L14 0
X M0 0 L9 14 M9 0 L0 14
Y M0 0 L4.5 7.5 L9 0 M4.5 7.5 L4.5 14
Z M0 0.3 L9 0 L0 14 L9 13.7
a M6.5 6 C0 2 -2 14 2.5 14 Q5.5 14 6.5 8 M6.6 5 Q6.2 11 7.4 14
b M0 -0.5 L0 14 M0 8.5 C3 3 7 5 7 9 C7 14 2 15 0 12.5
c M6 6 C3 3.5 0 6 0 10 C0 14.5 4 15 6.5 12.5
d M6.5 6 C0 2 -2 14 2.5 14 Q5.5 14 6.5 8 M6.8 -0.5 Q6.2 10 7.3 14
e M0.3 9.7 C8 10 7.5 4.5 3.8 5 C-1.5 5.5 -1.5 17.5 6.6 12.8
f M6 0.3 C3 -1.5 2 1 2 4 L2 14 M0 5.8 L5.3 5.4
g M6.5 6 C0 2 -2 13.5 2.5 13.5 Q5.5 13.5 6.5 8 M6.7 5 L6.7 14 C6.7 20 2 19.5 0.3 17.3
h M0 -0.5 L0 14 M0 9.5 C2 3.5 6.7 3.5 6.7 8.5 L6.8 14
i M0.5 5.3 L0.5 14 M0.5 1.2 L0.6 1.6
j M2.5 5.3 L2.5 15 Q2.5 20 -1 18 M2.5 1.2 L2.6 1.6
k M0 -0.5 L0 14 M5.8 5 L0 10.3 M2 8.7 L6.3 14
l M0.3 -0.5 L0.3 11 Q0.3 14.3 2.2 13.8
m M0 5 L0 14 M0 9 C1.5 3.8 5.3 3.8 5.3 8 L5.3 13.7 M5.3 9 C7 3.8 10.6 3.8 10.6 8 L10.8 14
n M0 5 L0 14 M0 9.5 C2 3.5 6.7 3.5 6.7 8.5 L6.8 14
o M3.7 5 C-1.2 5 -1.2 14 3.4 14 C8.4 14 8.4 5 3.2 5.1
p M0 5 L0 19 M0 8.5 C3 3 7 5 7 9 C7 14 2 15 0 12.5
q M6.5 6 C0 2 -2 14 2.5 14 Q5.5 14 6.5 8 M6.7 5 L6.5 19 L8 17.5
r M0 5 L0 14 M0 9.5 Q2 4 5.2 5.4
s M5.5 5.8 C1 3 -2 8 2.8 9.3 C8.5 11 4.5 16.3 0 13
t M2 1.5 L2 11 Q2 15 5.3 13.4 M0 5.6 L5.2 5.3
u M0 5 L0 10 C0 15.5 4.8 15.5 6.5 9.5 M6.5 5 L6.9 14
v M0 5 L3.4 14 L6.8 5
w M0 5 L2.6 14 L5.3 7 L8 14 L10.6 5
x M0 5 L6.5 14 M6.5 5 L0 14
y M0 5 L3.6 13.5 M7 5 Q3 19.5 0.3 18.6
z M0 5.2 L6.3 5 L0 14 L6.6 13.8
0 M4.2 0 C-1.4 0 -1.4 14 4 14 C9.4 14 9.4 0 3.8 0.1
1 M0 3 L3.7 0 L3.7 14 M0.3 14 L7 14
2 M0.3 3 C2 -2.5 11 0 6 7 Q4 10 0 14 L8 13.8
3 M0.5 1.5 C7 -3 10 5.5 3 6.5 C11.5 6.5 8 18 0 12.5
4 M5 0 L0 9.7 L8.8 9.5 M6.3 4.5 L6.3 14
5 M7.4 0 L1.3 0.2 L0.7 6.3 C11 2.5 9.5 18.5 0 12.7
6 M6.3 0 C-1.5 2.5 -1.8 14 4 14 C10.5 13.5 8.5 2.5 0.5 8.5
7 M0 0.3 L8 0 Q4.5 7 3 14
8 M4 6.5 C-1 4 1 0 4 0 C8 0 9 4 4 6.5 C-2 9 0 14 4 14 C9 14 10 9 4 6.5
9 M7.5 2 C2 -4 -3 6 2.5 7.5 Q6 8 7.5 3 M7.6 1.5 Q7.5 9 5.5 14
. M0.5 13.5 L0.7 13.8
, M1 13.3 Q1.2 15 0 16.5
: M0.5 13.5 L0.7 13.8 M0.5 6.5 L0.7 6.8
; M1 13.3 Q1.2 15 0 16.5 M0.9 6.5 L1.1 6.8
! M1 0 L0.7 9.5 M0.6 13.5 L0.7 13.8
? M0 2.3 C2 -2.5 10 0.5 5 5.5 Q3 7 3 9.5 M3 13.5 L3.1 13.8
' M0.8 0 L0.2 3.8
“ M1 0 Q-0.2 1.5 0 3.5 M4 0 Q2.8 1.5 3 3.5
” M1 0 Q1.2 2 0 3.5 M4 0 Q4.2 2 3 3.5
- M0 8.8 L4.5 8.5
+ M0 7.6 L7 7.4 M3.5 4 L3.5 11
( M3 -1 Q-2.5 7.5 3 16
) M0 -1 Q5.5 7.5 0 16
/ M5 -0.5 L0 15
& M10 14 C3 7 0 1 4.5 0 C9 0 7 5 3 7.3 C-3 11.5 4 19.5 9.7 8
… M0.5 13.5 L0.7 13.8 M4 13.5 L4.2 13.8 M7.5 13.5 L7.7 13.8
