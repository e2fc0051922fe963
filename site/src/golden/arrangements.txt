5:20 21:33 21:33 85:49 117:71 117:71 85:49 85:49 85:49 21:33 22:54 186:100 186:100 170:88 41:49 32:23
16:17 17:33 21:42 25:50 89:71 89:71 25:50 25:50 25:50 17:33 25:50 185:100 181:92 181:92 37:54 5:26
5:20 21:33 21:33 85:49 117:71 117:71 85:49 85:49 85:49 21:33 22:54 186:100 122:99 106:87 41:49 32:23
32:23 37:42 117:71 85:49 25:39 186:100 170:88 40:36
20:25 21:42 89:71 25:50 21:42 185:100 181:92 21:42
32:23 37:42 117:71 85:49 25:39 186:100 170:88 40:36
4:7 16:13 16:13 20:20 20:20 17:26 21:33 37:42 37:42 53:55 101:58 105:65 121:78 186:100 182:94 52:42
4:9 4:9 16:17 16:17 20:25 20:25 17:33 21:42 21:42 25:50 85:62 85:62 89:71 185:100 181:92 21:42
4:7 16:13 16:13 20:20 20:20 17:26 21:33 37:42 37:42 53:55 101:58 105:65 121:78 186:100 182:94 52:42
4:7 5:20 17:26 25:39 41:49 57:61 186:100 169:66
4:9 16:17 20:25 17:33 25:50 41:62 185:100 153:72
4:7 5:20 17:26 25:39 41:49 57:61 186:100 169:66
25:39 41:49 186:100 182:94 182:94 166:81 166:81 181:72 165:60 149:50 85:49 21:33 21:33 20:20 16:13 4:7
21:42 25:50 185:100 181:92 181:92 169:84 165:76 149:64 85:62 25:50 21:42 21:42 5:26 20:25 16:17 4:9
25:39 41:49 186:100 182:94 182:94 166:81 102:80 117:71 101:58 85:49 85:49 21:33 21:33 20:20 16:13 4:7
56:48 186:100 170:88 154:78 153:57 25:39 17:26 16:13
25:50 185:100 169:84 165:76 37:54 21:42 20:25 4:9
56:48 186:100 170:88 154:78 153:57 25:39 17:26 16:13
17:26 25:39 89:56 105:65 105:65 89:56 25:39 16:13 16:13 16:13 24:26 56:48 186:100 182:94 182:94 182:94
20:25 21:42 25:50 89:71 89:71 85:62 17:33 16:17 4:9 4:9 5:26 25:50 185:100 181:92 181:92 181:92
17:26 25:39 89:56 105:65 105:65 89:56 25:39 16:13 16:13 16:13 24:26 56:48 186:100 182:94 182:94 182:94
36:29 101:58 105:65 9:27 8:14 40:36 186:100 182:94
17:33 85:62 85:62 20:25 16:17 17:33 185:100 181:92
36:29 101:58 105:65 9:27 8:14 40:36 186:100 182:94
5:20 21:33 25:39 89:56 121:78 121:78 121:78 17:26 21:33 22:54 186:100 186:100 186:100 182:94 149:50 17:26
20:25 17:33 21:42 37:54 101:74 105:83 101:74 5:26 17:33 25:50 185:100 185:100 185:100 181:92 37:54 5:26
5:20 21:33 25:39 89:56 121:78 121:78 121:78 17:26 21:33 22:54 186:100 186:100 186:100 182:94 149:50 17:26
9:27 41:49 121:78 41:49 56:48 186:100 182:94 148:37
5:26 25:50 57:78 25:50 25:50 185:100 181:92 21:42
9:27 41:49 121:78 41:49 56:48 186:100 182:94 148:37
5:23 21:36 53:52 61:70 45:58 29:53 13:41 28:40 126:100 126:100 46:70 12:28
8:21 9:35 13:47 45:66 29:61 13:47 13:47 21:41 125:100 125:100 77:68 5:27
5:23 21:36 53:52 61:70 45:58 29:53 13:41 28:40 126:100 126:100 46:70 12:28
12:28 45:58 53:52 52:40 126:100 22:48
5:27 53:60 53:60 21:41 125:100 13:47
12:28 45:58 53:52 52:40 126:100 22:48
4:11 16:13 8:18 12:28 12:28 13:41 13:41 14:53 30:65 62:82 126:100 14:53
4:12 4:12 16:14 20:26 17:29 21:41 21:41 53:60 45:66 61:80 125:100 53:60
4:11 16:13 8:18 12:28 12:28 13:41 13:41 14:53 30:65 62:82 126:100 14:53
4:11 5:23 21:36 53:52 61:70 126:100
4:12 8:21 12:32 13:47 45:66 125:100
4:11 5:23 21:36 53:52 61:70 126:100
28:40 126:100 126:100 110:88 94:84 93:71 77:59 29:53 13:41 12:28 8:18 4:11
21:41 125:100 125:100 109:87 93:81 77:68 29:61 13:47 21:41 17:29 16:14 4:12
28:40 126:100 126:100 110:88 62:82 46:70 45:58 29:53 13:41 12:28 8:18 4:11
126:100 125:88 117:71 53:52 21:36 16:13
125:100 109:87 77:68 13:47 12:32 4:12
126:100 125:88 117:71 53:52 21:36 16:13
20:23 22:48 54:65 54:65 22:48 20:23 4:11 20:23 22:48 126:100 126:100 110:88
5:27 13:47 45:66 45:66 13:47 8:21 4:12 8:21 13:47 125:100 125:100 109:87
20:23 22:48 54:65 54:65 22:48 20:23 4:11 20:23 22:48 126:100 126:100 110:88
21:36 54:65 48:29 16:13 126:100 110:88
9:35 45:66 12:32 4:12 125:100 125:100
21:36 54:65 48:29 16:13 126:100 110:88
5:23 21:36 53:52 62:82 62:82 24:30 28:40 126:100 126:100 126:100 78:72 12:28
8:21 9:35 13:47 61:80 61:80 17:29 21:41 125:100 125:100 125:100 77:68 12:32
5:23 21:36 53:52 62:82 62:82 24:30 28:40 126:100 126:100 126:100 78:72 12:28
12:28 30:65 14:53 126:100 126:100 14:53
5:27 45:66 53:60 125:100 125:100 13:47
12:28 30:65 14:53 126:100 126:100 14:53
16:21 17:28 21:37 21:37 85:49 87:71 94:74 93:59 85:49 53:54 53:54 20:30 21:37 61:63 191:100 190:93 190:93 174:73 14:41 12:19
5:21 12:24 13:33 73:38 77:49 109:70 93:75 85:63 77:49 45:54 45:54 13:33 13:33 53:69 189:100 189:100 181:88 149:67 133:41 5:21
16:21 17:28 21:37 21:37 85:49 87:71 94:74 93:59 85:49 53:54 53:54 20:30 21:37 61:63 191:100 127:97 126:90 110:70 14:41 12:19
13:26 77:38 79:60 110:70 78:53 14:41 15:48 191:100 175:80 133:32
5:21 69:37 85:63 53:69 45:54 37:42 45:54 189:100 157:79 13:33
13:26 77:38 79:60 110:70 78:53 14:41 15:48 191:100 175:80 133:32
4:9 4:9 5:16 5:16 12:19 13:26 13:26 69:29 77:38 77:38 45:43 15:48 78:53 79:60 47:64 55:75 191:100 191:100 159:84 141:41
4:12 4:12 4:12 5:21 5:21 12:24 12:24 13:33 13:33 73:38 77:49 77:49 45:54 29:59 53:69 53:69 189:100 189:100 157:79 13:33
4:9 4:9 5:16 5:16 12:19 13:26 13:26 69:29 77:38 77:38 45:43 15:48 78:53 79:60 47:64 55:75 191:100 127:97 95:81 77:38
4:9 5:16 68:22 69:29 21:37 29:47 93:59 31:68 191:100 157:62
4:12 4:12 5:21 13:33 13:33 21:47 29:59 53:69 189:100 29:59
4:9 5:16 68:22 69:29 21:37 29:47 93:59 31:68 191:100 157:62
21:37 29:47 191:100 191:100 190:93 190:93 159:84 175:80 174:73 47:64 79:60 78:53 15:48 45:43 77:38 69:29 13:26 12:19 8:10 8:10
17:36 21:47 189:100 189:100 189:100 181:88 181:88 157:79 157:79 149:67 29:59 45:54 77:49 76:40 13:33 13:33 12:24 5:21 4:12 4:12
21:37 29:47 191:100 191:100 190:93 190:93 63:85 175:80 174:73 47:64 79:60 78:53 15:48 45:43 77:38 69:29 13:26 12:19 8:10 8:10
45:43 191:100 190:93 182:84 174:73 46:57 14:41 10:32 72:22 8:10
21:47 189:100 181:88 181:88 53:69 29:59 21:47 13:33 5:21 4:12
45:43 191:100 190:93 182:84 174:73 46:57 14:41 10:32 72:22 8:10
16:21 21:37 29:47 93:59 117:66 117:66 61:63 45:43 13:26 9:17 8:10 8:10 12:19 13:26 15:48 191:100 191:100 190:93 190:93 190:93
9:22 13:33 21:47 29:59 53:69 53:69 85:63 21:47 16:27 4:12 4:12 4:12 5:21 13:33 45:54 189:100 189:100 189:100 181:88 181:88
16:21 21:37 29:47 93:59 117:66 117:66 61:63 45:43 13:26 9:17 8:10 8:10 12:19 13:26 15:48 191:100 191:100 190:93 190:93 190:93
76:31 78:53 110:70 78:53 72:22 8:10 13:26 191:100 190:93 190:93
12:24 14:52 78:68 14:52 12:24 4:12 12:24 189:100 189:100 181:88
76:31 78:53 110:70 78:53 72:22 8:10 13:26 191:100 190:93 190:93
68:22 69:29 77:38 45:43 109:55 111:77 95:81 95:81 79:60 13:26 21:37 29:47 191:100 191:100 191:100 191:100 191:100 174:73 14:41 13:26
9:22 13:33 13:33 77:49 45:54 61:81 61:81 61:81 29:59 5:21 13:33 21:47 189:100 189:100 189:100 189:100 189:100 173:74 140:44 12:24
68:22 69:29 77:38 45:43 109:55 111:77 95:81 95:81 79:60 13:26 21:37 29:47 191:100 191:100 191:100 127:97 127:97 110:70 14:41 13:26
13:26 45:43 47:64 111:77 45:43 45:43 191:100 191:100 159:84 21:37
12:24 76:40 78:68 79:77 77:49 13:33 189:100 189:100 157:79 13:33
13:26 45:43 47:64 111:77 45:43 45:43 191:100 191:100 63:85 21:37
