<svg xmlns="http://www.w3.org/2000/svg" viewBox="0 0 260 170">
  <defs>
    <g id="carton">
      <rect width="46" height="38" rx="2"/>
      <path d="M19 0h8v13h-8z" fill="#000" opacity=".2"/>
      <path d="M5 27h13v6H5z" fill="#fff" opacity=".7"/>
    </g>
  </defs>
  <g fill="#e3c596">
    <use href="#carton" x="9" y="114"/>
    <use href="#carton" x="58" y="114" fill="#35699a"/>
    <use href="#carton" x="107" y="114"/>
    <use href="#carton" x="156" y="114"/>
    <use href="#carton" x="205" y="114"/>
    <use href="#carton" x="33" y="74"/>
    <use href="#carton" x="82" y="74"/>
    <use href="#carton" x="131" y="74"/>
    <use href="#carton" x="180" y="74" fill="#35699a"/>
    <use href="#carton" x="58" y="34"/>
    <use href="#carton" x="107" y="8" fill="#35699a" transform="rotate(-8 130 27)"/>
    <use href="#carton" x="160" y="34"/>
  </g>
  <path d="M2 154h256v6h-8v10h-24v-10h-84v10h-24v-10H34v10H10v-10H2z" fill="#b08a4f"/>
</svg>
