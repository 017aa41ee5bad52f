.story {
  position: absolute;
  bottom: 140px;
  left: 50%;
  display: grid;
  justify-items: center;
  gap: 10px;
  width: min(100%, 480px);
  padding: 18px 22px;
  translate: -50%;
  background: #17112fee;
  box-shadow: 0 12px 40px #0008;
  text-align: center;
}

.story h2 { margin: 0; color: #ffe3c2; font: 25px/1.15 var(--font-heading) }
.story button { padding-inline: 28px }

.goals { display: grid; gap: 5px }
progress { display: block; width: 100%; height: 4px }

@media (width < 900px) {
  .story { position: static; width: auto; translate: none }
}
