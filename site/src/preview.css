.account { display: grid; flex: 1; line-height: 1.3 }
p { min-height: 3rem; font-size: 1.05rem; line-height: 1.55 }
