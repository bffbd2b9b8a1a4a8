.wall { fill: #fdf3dc; stroke: #c9b995 }
.stone { fill: #e6d3b8; stroke: #b39c7c }
.roof { fill: #3f6cab }
.door { fill: #6b4a2f }
.window { fill: #59677a }
.face { fill: none; stroke: #2f2a26; stroke-width: 2; stroke-linecap: round; stroke-linejoin: round }

.bunting, .thundercloud { animation: gather 0.5s }
.firework { fill: none; stroke-width: 13; stroke-dasharray: 2.4 5.98; animation: burst 1.6s ease-out infinite }
.lightning { fill: #ffd23f }
.rain { stroke: #5f7fa8; stroke-width: 2; stroke-dasharray: 6 6; animation: pour 0.5s linear infinite }

@keyframes gather { from { opacity: 0; translate: 0 -10px } }
@keyframes burst { from { scale: 0.4 } 70% { opacity: 1 } to { scale: 1.25; opacity: 0 } }
@keyframes pour { from { translate: 2.4px -12px } }
