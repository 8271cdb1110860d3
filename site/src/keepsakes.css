.notice { -webkit-user-select: text; user-select: text; overflow-wrap: anywhere; }
