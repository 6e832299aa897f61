.class-form { width: 100%; max-width: 42rem; margin-inline: auto }
.pair { display: grid; grid-template-columns: repeat(auto-fit, minmax(15rem, 1fr)); gap: 1rem }
