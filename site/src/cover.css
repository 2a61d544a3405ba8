a { display: block; text-decoration: none }

.cover {
  --foil: rgb(255 244 214 / .3);
  container-type: inline-size;
  position: relative;
  display: grid;
  align-items: center;
  width: 100%;
  aspect-ratio: 2 / 3;
  overflow: hidden;
  border-radius: 2px 5px 5px 2px;
  background-color: var(--cloth);
  box-shadow: 0 1px 2px rgb(0 0 0 / .25), 0 6px 14px -6px rgb(0 0 0 / .45);
}

/* The crease beside the spine. */
.cover::after { content: ""; position: absolute; inset: 0; background: linear-gradient(90deg, rgb(0 0 0 / .28), rgb(255 255 255 / .16) 3%, rgb(0 0 0 / .16) 5.5%, transparent 9%) }

.plate { display: grid; gap: 5cqw; margin: 0 8cqw 22cqw 12cqw; padding: 8cqw 4cqw; background: #faf3e1; color: #2b241c; text-align: center; overflow-wrap: anywhere; outline: .8cqw solid var(--cloth); outline-offset: -2.4cqw }
.plate::before { content: attr(data-title); max-height: 70cqw; overflow: hidden; font: 700 11.5cqw/1.1 var(--font-heading) }
.plate::after { content: attr(data-author); max-height: 16cqw; overflow: hidden; font: 500 6cqw/1.25 var(--font-sans); letter-spacing: .06em; text-transform: uppercase }
.wordy .plate::before { font-size: 9.5cqw }

.cloth-0 { --cloth: #1f5c4a }
.cloth-1 { --cloth: #8c2f2b }
.cloth-2 { --cloth: #243b66 }
.cloth-3 { --cloth: #c1842b }
.cloth-4 { --cloth: #5b3461 }
.cloth-5 { --cloth: #2c7180 }
.cloth-6 { --cloth: #b9552d }
.cloth-7 { --cloth: #5f6f34 }
.cloth-8 { --cloth: #33373d }
.cloth-9 { --cloth: #a8546a }

.pattern-0 { background-image: radial-gradient(var(--foil) 22%, transparent 25%); background-size: 12.5% 8.33% }
.pattern-1 { background-image: repeating-linear-gradient(135deg, var(--foil) 0 1.2%, transparent 1.2% 5%) }
.pattern-2 { background-image: repeating-radial-gradient(circle at 50% 100%, transparent 0 5%, var(--foil) 5% 6.2%) }
.pattern-3 { background-image: conic-gradient(from 135deg, var(--foil) 90deg, transparent 0); background-size: 20% 11% }
.pattern-4 { background-image: repeating-conic-gradient(at 52% 42%, var(--foil) 0 4deg, transparent 4deg 15deg) }
.pattern-5 { background-image: radial-gradient(circle at 50% 0, transparent 52%, var(--foil) 54% 64%, transparent 66%); background-size: 20% 10% }
