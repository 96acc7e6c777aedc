.me { display: flex; align-items: center; gap: .5rem; color: inherit; text-decoration: none }
.if-room { max-width: 16rem; overflow: hidden; text-overflow: ellipsis; white-space: nowrap }

@media (width < 74rem) {
  .if-room { display: none }
}
