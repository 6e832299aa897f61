.places { display: inline-flex; flex-wrap: wrap; gap: .2rem .5rem; align-items: center; font-size: .875rem }
.track { width: 4.5rem; height: .45rem; overflow: hidden; border-radius: 1rem; background: var(--border) }
.taken { display: block; height: 100%; background: var(--primary); transition: width .3s }
.full .taken { background: var(--coral) }
