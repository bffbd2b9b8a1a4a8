.sun { animation: sunrise 1.1s ease-out }
.drift { animation: drift 70s ease-in-out infinite alternate }
.goose { animation: patrol 80s linear infinite; translate: 215px 0 }
.rainbow { opacity: 0.7; animation: appear 2s }

.barrier { transform-origin: 398px 354px; transition: rotate 1.2s 0.6s }
.barrier.open { rotate: -72deg }

@keyframes sunrise { from { translate: -30px 110px } }
@keyframes drift { to { translate: -130px 0 } }
@keyframes appear { from { opacity: 0 } }

@keyframes patrol {
  0%, 100% { translate: 215px 0; scale: 1 1 }
  49.8% { translate: 650px 0; scale: 1 1 }
  50% { translate: 650px 0; scale: -1 1 }
  99.8% { translate: 215px 0; scale: -1 1 }
}
