.bystander { --coat: var(--crowd); --skin: var(--crowd); --trim: var(--crowd); --dark: var(--crowd); }
.passerby { --dark: #1a1220; }
.coat-0 { --coat: #35566b; --skin: #e2b190; --trim: #e8b84f; }
.coat-1 { --coat: #a8473c; --skin: #8d5a3c; --trim: #f3e3c3; }
.coat-2 { --coat: #3f7560; --skin: #c98d64; --trim: #f291b4; }
.coat-3 { --coat: #b9873c; --skin: #6b422c; --trim: #35566b; }
.coat-4 { --coat: #6d4f96; --skin: #efc6a6; --trim: #7fd6c2; }

.leg, .sleeve { fill: none; stroke-width: 15; stroke-linecap: round; stroke-linejoin: round; }
.leg { stroke: var(--dark); }
.sleeve { stroke: color-mix(in oklab, var(--coat) 80%, var(--dark)); }
.coat { fill: var(--coat); }
.skin { fill: var(--skin); }
.scarf { fill: var(--trim); }
.hat { fill: var(--dark); }
